<!doctype html>
<html lang="en">
<head>
  <meta charset="utf-8">
  <meta name="viewport" content="width=device-width, initial-scale=1">
  <meta name="description" content="Build a marble run that looks doomed, and time it so that it never crashes.">
  <link rel="icon" href="/icon.svg" type="image/svg+xml">
  <title>The Endless Marble Run</title>
  %SCRIPTS%
  %STYLES%
</head>
<body></body>
</html>
