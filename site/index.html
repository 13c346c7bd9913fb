<!doctype html>
<html lang="en">
<head>
  <meta charset="utf-8">
  <meta name="viewport" content="width=device-width, initial-scale=1">
  <title>Spares in the Snow</title>
  <meta name="description" content="Find the spare parts for a repair at the South Pole, with the least digging, unstacking and warming.">
  %SCRIPTS%
  %STYLES%
</head>
<body></body>
</html>
