<!doctype html>
<html lang="en">
<head>
  <meta charset="utf-8">
  <meta name="viewport" content="width=device-width, initial-scale=1">
  <meta name="description" content="Keep a dozen blurred wheels at their proper speeds, with one lamp that can make a wrong speed look perfectly still.">
  <title>The Strobe Lamp Mill</title>
  %SCRIPTS%
  %STYLES%
</head>
<body></body>
</html>
