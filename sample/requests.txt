Дмитрий
pаypal
adrnin
Zoë
Zoë
an​na
René́
