<!doctype html>
<html lang="en">
<head>
  <meta charset="utf-8">
  <meta name="viewport" content="width=device-width, initial-scale=1">
  <title>The Hailstone Foundry</title>
  <meta name="description" content="A one-button game. Ride a storm to grow hailstones to order, ring by ring.">
  <meta name="theme-color" content="#0d1029">
  %SCRIPTS%
  %STYLES%
</head>
<body></body>
</html>
