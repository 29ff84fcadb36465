<!doctype html>
<html lang="en">
<head>
  <meta charset="utf-8">
  <meta name="viewport" content="width=device-width, initial-scale=1">
  <meta name="description" content="Write a short lullaby, and give a toddler tokens for putting off its last chord.">
  <title>Just One More Lullaby</title>
  <link rel="icon" href="moon.svg">
  %SCRIPTS%
  %STYLES%
</head>
<body></body>
</html>
