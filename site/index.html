<!doctype html>
<html lang="en">
<head>
  <meta charset="utf-8">
  <meta name="viewport" content="width=device-width, initial-scale=1">
  <title>Thirty-One Slices</title>
  <meta name="description" content="Drop pegs around a circle, and make their lines meet to get exactly the right number of pieces.">
  <meta name="theme-color" content="#0b0c18">
  <link rel="icon" href="/icon.svg">
  %SCRIPTS%
  %STYLES%
</head>
<body></body>
</html>
