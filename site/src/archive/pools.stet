// The names that the invented registers draw on. Slashes separate the ways that clerks spell one.
import ../rules/register { Port }

pub data Pool { men: Str, women: Str, districts: Str }

pub table pool_of(port: Port) -> Pool {
  :calcutta => bhojpuri
  :madras   => tamil
  :bombay   => marathi
}

const bhojpuri = Pool {
  men: """
    Ramdin/Ramdeen/Ramdine Budhu/Boodhoo/Boudhou Gopal/Gopaul Shivnath/Seevnauth/Siwnath
    Mangal/Mungul/Mangul Dukhi/Dookhee/Douky Bhola/Bholah/Bola Jhuman/Joomun/Djouman
    Lachman/Lutchmun/Latchman Ganesh/Gunesh/Gunness Hari/Hurry/Harry Kalu/Kalloo/Callou
    Nathu/Nuthoo/Natou Raghu/Rughoo/Ragou Somar/Somaur/Somur Chandan/Chundun/Tchandan
    Bisesar/Bissessur/Beesesur Karim/Kureem/Carrim Imam/Imaum/Eemam Fakir/Fukeer/Phakeer
    Dayal/Dayaul/Dyal Mohan/Mohun Balak/Baluck/Balac Tulsi/Toolsee/Toulsy Jagan/Juggun/Djagan
    Sital/Seetul/Seetal Narayan/Narain/Narayen Bhagwan/Bhugwan/Bagvan Puran/Poorun/Pouran
    Ramjan/Rumjaun/Ramzan Kishan/Kissun/Keeshun Mahabir/Mahabeer/Muhabir
    """,
  women: """
    Sukhia/Sookhia/Soukia Dukhni/Dookhnee/Doukny Lakshmi/Lutchmee/Latchmy Parbati/Parbutty/Purbuttee
    Janki/Jankee/Djanky Radhia/Rudhia/Radia Phulia/Phoolia/Foulia Mangri/Mungree/Mangry
    Budhia/Boodhia/Boudia Somaria/Somuria/Somareea Ganga/Gunga/Gungah Etwaria/Etwarea/Aitwaria
    Basanti/Bussuntee/Basanty Nasiban/Nuseebun/Nassiban Jamuna/Jumoona/Djamouna Rukmin/Rookmin/Roukmine
    Sundari/Soonduree/Soundary Tetri/Tetree/Taitry Dhania/Dhunia/Dania Amina/Ameena/Aminah
    """,
  districts: """
    Ghazipur/Ghazeepore/Gazipoor Arrah/Ara Gaya/Gayah/Gya Patna/Putna Chapra/Chuprah
    Azamgarh/Azumgurh Banaras/Benaras/Bunaras Ranchi/Ranchee Gorakhpur/Goruckpore
    """,
}

const tamil = Pool {
  men: """
    Murugan/Mooroogen/Mourougan Ramaswami/Ramasamy Viraswami/Veerasamy/Virassamy Muthu/Moothoo/Moutou
    Perumal/Peroomal/Peroumal Arumugam/Aroomoogum/Aroumougam Govindan/Govinden/Goveenden
    Kuppan/Cooppen/Coupen Chinnan/Chinnen/Tchinen Subbu/Soobboo/Soubou Velu/Veloo/Vailou
    Appadu/Appadoo/Apadou Rangan/Rungen/Rangen Kannan/Cunnen/Canen Sinnatambi/Sinnatamby/Seenatumbee
    Munian/Moonien/Mounien Pillai/Pillay Andi/Andee/Andy
    """,
  women: """
    Valliamma/Valiamah/Vulliamma Minakshi/Meenatchee/Minatchy Kamakshi/Camatchee/Kamatchy
    Muniamma/Mooniamah/Mouniama Alamelu/Allameloo/Alamelou Papathi/Papathee/Papaty
    Thayamma/Tayamah Sellam/Sellum/Saylam Anjalai/Unjalay/Andjale Kuppamma/Cooppamah/Coupama
    """,
  districts: """
    Tanjavur/Tanjavoor Salem/Saylem Madurai/Madooray/Madoure Arkot/Arcot Velur/Vellore/Veloor
    Tiruchi/Tiroochee/Tiroutchy
    """,
}

const marathi = Pool {
  men: """
    Ganpat/Gunput/Ganput Vithu/Vittoo/Witou Babaji/Babajee/Babadjy Dhondu/Dhondoo/Dondou
    Tukaram/Tookaram/Toucaram Sakharam/Succaram/Sacaram Bhiku/Bhikoo/Bicou Pandu/Pandoo/Pundoo
    Raghoba/Rughoba/Ragobah Mahadu/Mahadoo/Mahadou Yesu/Yessoo/Yessou Krishna/Krisna/Creeshna
    """,
  women: """
    Sakhu/Suckoo/Sacou Rakhma/Ruckma/Racma Bhagi/Bhagee/Bagy Yamuna/Yumoona/Yamouna
    Kashi/Cassee/Kashee Tani/Tanee/Tany Gaura/Gaurah/Goura
    """,
  districts: "Ratnagiri/Rutnagiree Satara/Sattarah Malvan/Malwan/Mulwun Kolhapur/Colhapore Thana/Tannah",
}
