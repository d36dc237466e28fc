<!doctype html>
<html lang="en">
<head>
  <meta charset="utf-8">
  <meta name="viewport" content="width=device-width, initial-scale=1">
  <title>A Passage for Midwinter</title>
  <meta name="description" content="Draw the stone walls of a passage, so that sunrise touches the inner carving on the chosen days and no others.">
  <meta name="theme-color" content="#0d1024">
  <link rel="icon" href="/icon.svg">
  %SCRIPTS%
  %STYLES%
</head>
<body></body>
</html>
