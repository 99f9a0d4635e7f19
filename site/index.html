<!doctype html>
<html lang="en">
<head>
  <meta charset="utf-8">
  <meta name="viewport" content="width=device-width, initial-scale=1">
  <meta name="description" content="Touch a glass globe of glowing filaments, shaped after the red sprites above thunderstorms.">
  <meta name="theme-color" content="#05060f">
  <link rel="icon" href="/icon.svg">
  <title>A Globe of Red Lightning</title>
  %SCRIPTS%
  %STYLES%
</head>
<body></body>
</html>
