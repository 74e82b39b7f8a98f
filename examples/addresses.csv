Name,Company,Street,Town,Postcode,Copies
Ann Lee,,4 Mill Lane,Ely,CB7 4DL,1
Dr Zoë O’Brien,Fenland Veterinary Group,"Unit 12
Quayside Business Park",King’s Lynn,PE30 2HD,2
Łukasz Wiśniewski,,ul. Świętokrzyska 36/5,Warszawa,00-116,1
Mrs Philippa Featherstonehaugh,The Royal Society for the Protection of Hedgerows & Verges,"The Old Schoolhouse, Upper Church Lane",Stratford-upon-Avon,CV37 6QB,1
José Muñoz,Café Jaén,Calle de Alcalá 98,Madrid,28009,3
Nguyễn Thị Hương,,27 Phố Hàng Bạc,Hà Nội,,1
Jürgen Weiß,Bäckerei Weiß GmbH,Große Straße 5,Lübeck,23552,1
