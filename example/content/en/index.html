<!doctype html>
<html lang="en">
<meta charset="utf-8">
<title>Citizen services</title>
<link rel="stylesheet" href="style.css">
<h1>Citizen services</h1>
<a href="ration.html">Ration card</a>
