heat,athlete
Relay heat 1,101
Relay heat 1,102
Relay heat 1,103
Relay heat 1,104
Relay heat 2,105
Relay heat 2,106
Relay heat 2,107
Relay heat 2,108
