AD|ANDORRA
AE|UNITED ARAB EMIRATES|UAE|الإمارات|الإمارات العربية المتحدة
AF|AFGHANISTAN|افغانستان
AG|ANTIGUA AND BARBUDA|Antigua & Barbuda
AL|ALBANIA|Shqipëria|Shqipëri
AM|ARMENIA|Հայաստան|Hayastan
AO|ANGOLA
AR|ARGENTINA|República Argentina
AT|AUSTRIA|Österreich|Oesterreich
AU|AUSTRALIA
AZ|AZERBAIJAN|Azərbaycan
BA|BOSNIA AND HERZEGOVINA|Bosnia & Herzegovina|Bosnia-Herzegovina|Bosna i Hercegovina|Босна и Херцеговина
BB|BARBADOS
BD|BANGLADESH|বাংলাদেশ
BE|BELGIUM|België|Belgique|Belgien
BF|BURKINA FASO
BG|BULGARIA|България
BH|BAHRAIN|Kingdom of Bahrain|البحرين|مملكة البحرين
BI|BURUNDI|Uburundi
BJ|BENIN
BN|BRUNEI|Brunei Darussalam
BO|BOLIVIA
BR|BRAZIL|Brasil
BS|BAHAMAS|The Bahamas
BT|BHUTAN|འབྲུག་ཡུལ
BW|BOTSWANA
BY|BELARUS|Беларусь|Республика Беларусь
BZ|BELIZE
CA|CANADA
CD|DEMOCRATIC REPUBLIC OF THE CONGO|Democratic Republic of Congo|Congo, Democratic Republic of the|DR Congo|DRC|Congo-Kinshasa|République démocratique du Congo|RD Congo|RDC
CF|CENTRAL AFRICAN REPUBLIC|République centrafricaine|Centrafrique
CG|REPUBLIC OF THE CONGO|Republic of Congo|Congo|Congo-Brazzaville|République du Congo
CH|SWITZERLAND|Schweiz|Suisse|Svizzera|Svizra
CI|CÔTE D'IVOIRE|Côte d’Ivoire|Ivory Coast
CL|CHILE
CM|CAMEROON|Cameroun
CN|CHINA|People's Republic of China|People’s Republic of China|PR China|P. R. China|PRC|中国|中华人民共和国
CO|COLOMBIA
CR|COSTA RICA
CU|CUBA
CV|CABO VERDE|Cape Verde
CY|CYPRUS|Κύπρος|Kıbrıs
CZ|CZECHIA|Czech Republic|Česko|Česká republika
DJ|DJIBOUTI|جيبوتي
DK|DENMARK|Danmark
DM|DOMINICA
DO|DOMINICAN REPUBLIC|República Dominicana
DZ|ALGERIA|Algérie|الجزائر
EC|ECUADOR
EE|ESTONIA|Eesti
EG|EGYPT|مصر
ER|ERITREA|ኤርትራ
ES|SPAIN|España|Espanya
ET|ETHIOPIA|ኢትዮጵያ
FI|FINLAND|Suomi
FJ|FIJI|Viti
FM|MICRONESIA|Federated States of Micronesia
GA|GABON
GD|GRENADA
GE|GEORGIA|საქართველო|Sakartvelo
GH|GHANA
GM|GAMBIA|The Gambia
GN|GUINEA|Guinée
GQ|EQUATORIAL GUINEA|Guinea Ecuatorial|Guinée équatoriale
GR|GREECE|Ελλάδα|Ελλάς|Hellas
GT|GUATEMALA
GW|GUINEA-BISSAU|Guinea Bissau|Guiné-Bissau
GY|GUYANA
HK|HONG KONG|Hong Kong SAR|Hong Kong, China|Hong Kong SAR, China|香港
HN|HONDURAS
HR|CROATIA|Hrvatska
HT|HAITI|Ayiti
HU|HUNGARY|Magyarország
ID|INDONESIA
IE|IRELAND|Republic of Ireland|Éire
IL|ISRAEL|ישראל
IN|INDIA|भारत|Bharat
IQ|IRAQ|العراق
IR|IRAN|ایران
IS|ICELAND|Ísland
IT|ITALY|Italia
JM|JAMAICA
JO|JORDAN|الأردن
KE|KENYA
KG|KYRGYZSTAN|Кыргызстан
KH|CAMBODIA|កម្ពុជា
KI|KIRIBATI
KM|COMOROS|Comores|جزر القمر
KN|SAINT KITTS AND NEVIS|St Kitts and Nevis|St Kitts & Nevis
KP|NORTH KOREA|Democratic People's Republic of Korea|Democratic People’s Republic of Korea|DPR Korea|DPRK|조선|조선민주주의인민공화국
KR|SOUTH KOREA|Republic of Korea|Korea, Republic of|Korea|대한민국|한국
KW|KUWAIT|الكويت
KZ|KAZAKHSTAN|Қазақстан|Казахстан
LA|LAOS|Lao PDR|ລາວ
LB|LEBANON|Liban|لبنان
LC|SAINT LUCIA|St Lucia
LI|LIECHTENSTEIN|Fürstentum Liechtenstein
LK|SRI LANKA|ශ්‍රී ලංකාව|ශ්රී ලංකාව|இலங்கை
LR|LIBERIA
LS|LESOTHO
LT|LITHUANIA|Lietuva
LU|LUXEMBOURG|Luxemburg|Lëtzebuerg
LV|LATVIA|Latvija
LY|LIBYA|ليبيا
MA|MOROCCO|Maroc|المغرب
MC|MONACO
MD|MOLDOVA|Republic of Moldova|Republica Moldova
ME|MONTENEGRO|Crna Gora|Црна Гора
MG|MADAGASCAR|Madagasikara
MH|MARSHALL ISLANDS
MK|NORTH MACEDONIA|Северна Македонија
ML|MALI
MM|MYANMAR|Burma|မြန်မာ
MN|MONGOLIA|Монгол Улс|Монгол
MR|MAURITANIA|Mauritanie|موريتانيا
MT|MALTA
MU|MAURITIUS|Île Maurice
MV|MALDIVES|ދިވެހިރާއްޖެ
MW|MALAWI
MX|MEXICO
MY|MALAYSIA
MZ|MOZAMBIQUE|Moçambique
NA|NAMIBIA
NE|NIGER
NG|NIGERIA
NI|NICARAGUA
NL|NETHERLANDS|The Netherlands|Nederland|Holland
NO|NORWAY|Norge|Noreg
NP|NEPAL|नेपाल
NR|NAURU|Naoero
NZ|NEW ZEALAND|Aotearoa|Aotearoa New Zealand
OM|OMAN|Sultanate of Oman|سلطنة عمان
PA|PANAMA|República de Panamá
PE|PERU
PG|PAPUA NEW GUINEA|Papua Niugini
PH|PHILIPPINES|The Philippines|Pilipinas
PK|PAKISTAN|پاکستان
PL|POLAND|Polska
PT|PORTUGAL
PW|PALAU|Belau
PY|PARAGUAY
QA|QATAR|قطر
RO|ROMANIA
RS|SERBIA|Srbija|Србија
RU|RUSSIA|Russian Federation|Россия|Российская Федерация
RW|RWANDA
SA|SAUDI ARABIA|Kingdom of Saudi Arabia|KSA|السعودية|المملكة العربية السعودية
SB|SOLOMON ISLANDS
SC|SEYCHELLES|Sesel
SD|SUDAN|السودان
SE|SWEDEN|Sverige
SG|SINGAPORE|Singapura|新加坡
SI|SLOVENIA|Slovenija
SK|SLOVAKIA|Slovak Republic|Slovensko|Slovenská republika
SL|SIERRA LEONE
SM|SAN MARINO|Repubblica di San Marino
SN|SENEGAL
SO|SOMALIA|Soomaaliya|الصومال
SR|SURINAME
SS|SOUTH SUDAN
ST|SAO TOME AND PRINCIPE|São Tomé e Príncipe
SV|EL SALVADOR
SY|SYRIA|Syrian Arab Republic|سوريا|سورية
SZ|ESWATINI|Swaziland
TD|CHAD|Tchad|تشاد
TG|TOGO
TH|THAILAND|ประเทศไทย|ไทย
TJ|TAJIKISTAN|Тоҷикистон
TL|TIMOR-LESTE|East Timor|Timor Leste
TM|TURKMENISTAN
TN|TUNISIA|Tunisie|تونس
TO|TONGA
TR|TÜRKIYE|Turkey
TT|TRINIDAD AND TOBAGO|Trinidad & Tobago
TV|TUVALU
TW|TAIWAN|Taiwan, R.O.C.|Taiwan, Republic of China|Republic of China|台灣|臺灣|台湾
TZ|TANZANIA
UA|UKRAINE|Україна|Ukraina
UG|UGANDA
UY|URUGUAY
UZ|UZBEKISTAN|Oʻzbekiston|O'zbekiston|O‘zbekiston|Узбекистан
VC|SAINT VINCENT AND THE GRENADINES|St Vincent and the Grenadines|St Vincent & the Grenadines
VE|VENEZUELA
VN|VIETNAM|Việt Nam
VU|VANUATU
WS|SAMOA
YE|YEMEN|اليمن
ZA|SOUTH AFRICA|Republic of South Africa|Suid-Afrika
ZM|ZAMBIA
ZW|ZIMBABWE
