Alice Long
Oak & Ash Limited
Flat 3, Rose Court
12 High Street
Merrow
Guildford
Surrey
GU1 2AA
England

Maria Lopez, 1600 Pennsylvania Avenue Northwest, Washington, DC 20500

Anna Roth
Hauptstraße 5
bitte zweimal klingeln
10115 Berlin
Deutschland

Luca Bruni, Via Roma 5, 00184 Roma, Italy

Nino Beridze, 12 Rustaveli Ave, 0108 Tbilisi, Georgia
