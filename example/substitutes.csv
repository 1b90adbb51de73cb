letter,substitute
ø,o
þ,th
’,'
