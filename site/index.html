<!doctype html>
<html lang="en" class="dark">
<head>
  <meta charset="utf-8">
  <meta name="viewport" content="width=device-width, initial-scale=1">
  <title>Milling Machine Setup</title>
  <meta name="description" content="Square a vise, find a block's edges and set the zero on a simulated mill, then see where your holes really land.">
  %SCRIPTS%
  %STYLES%
</head>
<body></body>
</html>
