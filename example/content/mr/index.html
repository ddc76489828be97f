<!doctype html>
<html lang="mr">
<meta charset="utf-8">
<title>नागरी सेवा</title>
<link rel="stylesheet" href="style.css">
<h1>नागरी सेवा</h1>
<a href="ration.html">शिधापत्रिका</a>
