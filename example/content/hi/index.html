<!doctype html>
<html lang="hi">
<meta charset="utf-8">
<title>नागरिक सेवाएँ</title>
<link rel="stylesheet" href="style.css">
<h1>नागरिक सेवाएँ</h1>
<a href="ration.html">राशन कार्ड</a>
