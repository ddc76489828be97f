<!doctype html>
<html lang="mr">
<meta charset="utf-8">
<title>शिधापत्रिका</title>
<link rel="stylesheet" href="style.css">
<h1>शिधापत्रिका</h1>
<figure>
  <img src="counter.svg" alt="">
  <figcaption>या खिडकीवर अर्ज करा.</figcaption>
</figure>
