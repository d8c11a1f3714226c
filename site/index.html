<!doctype html>
<html lang="en">
<head>
  <meta charset="utf-8">
  <meta name="viewport" content="width=device-width, initial-scale=1">
  <title>Umbrellas on the Avenue</title>
  <meta name="description" content="A puzzle in the rain. Two umbrellas that brush both turn the third color. Can you make the whole avenue match?">
  <link rel="icon" href="/favicon.svg">
  %SCRIPTS%
  %STYLES%
</head>
<body></body>
</html>
