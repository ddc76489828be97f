<!doctype html>
<html lang="ta">
<meta charset="utf-8">
<title>குடிமக்கள் சேவைகள்</title>
<link rel="stylesheet" href="style.css">
<h1>குடிமக்கள் சேவைகள்</h1>
<a href="ration.html">குடும்ப அட்டை</a>
