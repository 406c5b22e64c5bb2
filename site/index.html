<!doctype html>
<html lang="en">
<head>
  <meta charset="utf-8">
  <meta name="viewport" content="width=device-width, initial-scale=1">
  <title>Sewing Machine Test Seams</title>
  <meta name="description" content="Thread and adjust a simulated sewing machine, and read both sides of each test seam to find out why the stitches look wrong.">
  <link rel="icon" href="/spool.svg">
  %SCRIPTS%
  %STYLES%
</head>
<body></body>
</html>
