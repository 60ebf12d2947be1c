name,province,latitude,longitude
Bhisho,Eastern Cape,-32.85,27.44
Cradock,Eastern Cape,-32.16,25.62
East London,Eastern Cape,-33.02,27.91
Gqeberha,Eastern Cape,-33.96,25.60
Graaff-Reinet,Eastern Cape,-32.25,24.54
Komani,Eastern Cape,-31.90,26.88
Lusikisiki,Eastern Cape,-31.37,29.58
Makhanda,Eastern Cape,-33.31,26.53
Matatiele,Eastern Cape,-30.34,28.81
Mthatha,Eastern Cape,-31.59,28.79
Bethlehem,Free State,-28.23,28.31
Bloemfontein,Free State,-29.12,26.21
Kroonstad,Free State,-27.65,27.23
Phuthaditjhaba,Free State,-28.52,28.82
Sasolburg,Free State,-26.81,27.82
Thaba Nchu,Free State,-29.21,26.84
Welkom,Free State,-27.98,26.73
Bronkhorstspruit,Gauteng,-25.81,28.74
Germiston,Gauteng,-26.22,28.17
Johannesburg,Gauteng,-26.20,28.05
Krugersdorp,Gauteng,-26.10,27.77
Pretoria,Gauteng,-25.75,28.19
Soweto,Gauteng,-26.27,27.86
Vereeniging,Gauteng,-26.67,27.93
Durban,KwaZulu-Natal,-29.86,31.02
Jozini,KwaZulu-Natal,-27.43,32.07
Kokstad,KwaZulu-Natal,-30.55,29.42
Ladysmith,KwaZulu-Natal,-28.56,29.78
Newcastle,KwaZulu-Natal,-27.76,29.93
Pietermaritzburg,KwaZulu-Natal,-29.60,30.38
Port Shepstone,KwaZulu-Natal,-30.74,30.45
Richards Bay,KwaZulu-Natal,-28.78,32.04
Ulundi,KwaZulu-Natal,-28.34,31.42
Vryheid,KwaZulu-Natal,-27.77,30.79
Giyani,Limpopo,-23.30,30.72
Jane Furse,Limpopo,-24.76,29.87
Lephalale,Limpopo,-23.67,27.74
Modimolle,Limpopo,-24.70,28.41
Mokopane,Limpopo,-24.19,29.01
Musina,Limpopo,-22.35,30.04
Polokwane,Limpopo,-23.90,29.45
Thohoyandou,Limpopo,-22.95,30.48
Tzaneen,Limpopo,-23.83,30.16
Bushbuckridge,Mpumalanga,-24.84,31.07
eMalahleni,Mpumalanga,-25.87,29.23
Ermelo,Mpumalanga,-26.53,29.98
Komatipoort,Mpumalanga,-25.43,31.95
KwaMhlanga,Mpumalanga,-25.43,28.71
Mbombela,Mpumalanga,-25.47,30.97
Secunda,Mpumalanga,-26.52,29.19
Brits,North West,-25.63,27.78
Klerksdorp,North West,-26.85,26.67
Mahikeng,North West,-25.87,25.64
Potchefstroom,North West,-26.72,27.10
Rustenburg,North West,-25.67,27.24
Vryburg,North West,-26.96,24.73
Calvinia,Northern Cape,-31.47,19.78
De Aar,Northern Cape,-30.65,24.01
Kimberley,Northern Cape,-28.74,24.76
Kuruman,Northern Cape,-27.45,23.43
Springbok,Northern Cape,-29.66,17.89
Upington,Northern Cape,-28.45,21.26
Beaufort West,Western Cape,-32.36,22.58
Cape Town,Western Cape,-33.92,18.42
George,Western Cape,-33.96,22.46
Khayelitsha,Western Cape,-34.04,18.68
Oudtshoorn,Western Cape,-33.59,22.20
Paarl,Western Cape,-33.73,18.96
Saldanha,Western Cape,-33.01,17.94
Vredendal,Western Cape,-31.67,18.50
Worcester,Western Cape,-33.65,19.45
