<!doctype html>
<html lang="hi">
<meta charset="utf-8">
<title>राशन कार्ड</title>
<link rel="stylesheet" href="style.css">
<h1>राशन कार्ड</h1>
<figure>
  <img src="counter.svg" alt="">
  <figcaption>इस काउंटर पर आवेदन करें।</figcaption>
</figure>
