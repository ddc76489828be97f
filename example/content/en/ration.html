<!doctype html>
<html lang="en">
<meta charset="utf-8">
<title>Ration card</title>
<link rel="stylesheet" href="style.css">
<h1>Ration card</h1>
<figure>
  <img src="counter.svg" alt="">
  <figcaption>Apply at this counter.</figcaption>
</figure>
