monday-oedloxlozloefofoxfozlo 9048a6e2 fb83f2c8
monday-oedmoxfoffoefomoxdofdo 9df56e34 7737decd
monday-oedmoxlolzoxfomoefoffo 34c94dfa c0af0640
monday-oedroxrofloxforoifoffo 6c459db9 828b7cf5
monday-oefdoifodloxdodoxdommo a9ba9b71 e6deb8bc
monday-oeffoirorloedoroizozmo d5ab1d47 df048612
monday-oefroxrordoidodoemommo 4b4d5bf9 719ddba9
monday-oelloeloffoirozoxzoffo 50d67639 e717e002
monday-oemfoedofroeroroimomzo a938b2ce f397c2b4
monday-oemroelozzoifofoxzollo d9b2a0bc 942650ac
monday-oerloelozzoefomoxzodfo b586e25f 84fdcdde
monday-oerroifofdoizozoxzofmo a05e6999 79adc9e4
monday-oerroilodloefofoxfoflo f7d33c0d 4ce72c0e
monday-oidfoxrorfoxzozoizozlo 0810d9b2 2783ee9f
monday-oidloilofloxfodoedodfo a860fb67 606636a0
monday-oidloilorroifofoifozzo b83e208d 0f17c884
monday-oidmoelofzoizofoifozzo 890fa39d 4ebd6380
monday-oidmoidolzoxzozoifodmo 90be3d64 f7a74480
monday-oifdoedoddoizozoxmomfo b15875f1 6841b7cc
monday-oifdoefolroxzoroizozzo 13175909 c2f64e6f
monday-oifdoidoddoxfofoimodmo 0f0cad2e e322b605
monday-oifdoidofzoizofoizozmo add0585b c74d14fb
monday-oifdoidorloefofoidodmo 04f8365f 08116a76
monday-oiffoerorloiroroeoollo 8466e0d3 883c1bd8
monday-oiffoerozloizozoizolfo 09cd730a 71cf5e85
monday-oiffoxrorloeromoimommo 68a6b733 a0956fdb
monday-oifloirorloizozoxmommo a7a7e017 fe30ca06
monday-oildoeroffoxzozoxzozdo e1156a53 0c319132
monday-oilfoidodloerofoxmommo b6f39d45 8fcb3d08
monday-oilloelorloezozoizozzo 6276cb44 fb2fc42d
monday-oimmoifoddoirozoxzolmo 3d9d2351 a95def8e
monday-oimmoiroddoeroroimommo c153f0d2 1b13667c
monday-oirdoxfofdoxzozoezozfo 01804b02 c753c841
monday-oirroerolroizozoeoollo 3e599874 98d29fde
monday-oirroxdodzoxroroedozzo ba617964 1471f24c
monday-oxddoefofdoiroroidollo b5bcd46e 87352672
monday-oxddoifozzoezodoedoddo 8a4a71ca 207d06d5
monday-oxdfoxfodloidozoemommo ec46da48 0f011cd6
monday-oxdloidodloifozoizodzo 17d70137 502ad4c2
monday-oxfdoirorroizodoedoddo edd1f5d2 69720665
monday-oxfdoxdozzoiroroezozfo fddd6af3 93d58f93
monday-oxffoelozroxrozoimomlo 0b0ba60d e03ce565
monday-oxffoerorloizozoxzozlo f9de9ce5 6f44d1b7
monday-oxffoxdodloizomoemommo c1aed3d7 8601d07b
monday-oxffoxrorzoizozoemozmo fa636f47 33977306
monday-oxfloxdoddoiroroefofmo e4c3aaa4 5d4bb934
monday-oxlloelozloxfomoemollo e49dbf8c 110b0abc
monday-oxmmoxroffoiroroxmomzo 28f5fb85 525b6811
monday-oxrloefolloizodoxfoffo a7c52f80 1b5ecd8a
monday-oxrroxrolzoxzomoimozmo f571f670 171092a2
tuesday-oedmoimomzoizomoxfofmo 15dc3db9 f3b839b0
tuesday-oeffoimomdoezodoilorzo cbe3629b 0f559d1b
tuesday-oeffoimomzoezozoizolro ab2971fb 0ccf0026
tuesday-oeffoxrozzoxzoloxfofzo 17743e7f 8f3eb9aa
tuesday-oefmoimordoiloloilozfo 852c716e b620f171
tuesday-oeldoilolmoimomoimomro 39635b53 024deb77
tuesday-oeldoimolmoelozoemorro cbb6c6af 51ecbfe2
tuesday-oelfoimomdoizofoelolfo 88b59218 cefce8fa
tuesday-oerdoemozzoezofoefoffo d5f3b016 9128a2f0
tuesday-oerfoxlolroelomoimomfo ae27e738 1a2b64f1
tuesday-oermoxrozdoilofoelozzo fcc89919 0c15a0dd
tuesday-oiddoilomzoizodoimozzo 1cbab68f 20af276f
tuesday-oiddoimomroelozoezofzo 2c9d53fe 0092569e
tuesday-oiddoimomzoilofoxfofzo 57830658 50f672fc
tuesday-oidloimomzoizozoizolro fae50e02 801d7ab9
tuesday-oidloxloldoezomoifozfo 079f3061 e129d3f6
tuesday-oidmoedolmoimofoiforro 797204e1 7da137fd
tuesday-oidmoilorroemofoxmomfo 6882601b bf9a224e
tuesday-oidmoimodmoelofoizozfo 361e5c56 b9b0510a
tuesday-oifdoidorroxloloelolzo 27771516 f39e527f
tuesday-oifdoidozroizoloelolro 87b07abe ddf77caf
tuesday-oifdoimomroimomoilollo b2c8ac2f 27d53ca4
tuesday-oifdoimomroxmodoizozmo 22efc417 9217fcbf
tuesday-oiffoimomroxzofoefolro 03a20b52 0ffac298
tuesday-oiffoirorroizozoizomzo c3dd1bce 37073754
tuesday-oifmoimozdoidodoemorro 41ab7410 b97be6b5
tuesday-oilloerodloiloloilofzo effd2968 9081268b
tuesday-oilloimomzoizozoimollo 8894d4c6 0f3bf02b
tuesday-oilroxdodroxlofoxforfo 60e8ee78 818e14ec
tuesday-oimdoedozroizozoizomfo 4fd7e328 0482eca5
tuesday-oimloedodroxzozoeooooo ddf8e532 7d1147ee
tuesday-oirdoimomzoxzozoizommo 949a03a7 77d844ae
tuesday-oirloidommoedoloemommo 1c44c2c8 231f9640
tuesday-oxddoedodmoxmomoilorlo 04b558ad ec5d2692
tuesday-oxddoidodmoxloloeforfo df6780bb 8e5d50e8
tuesday-oxdloilolloeloloilozmo 26924cf5 a9aad762
tuesday-oxffoemozdoedodoxzozmo 69c167b2 efd035ed
tuesday-oxffoxdorroxdodoxfoflo 3b5392fa f2409077
tuesday-oxfloimomroilofoiloflo 25fb8724 8efef08c
tuesday-oxfmoimomzoiloloilomlo 57fd7b0d fe3ec2f6
tuesday-oxfroedozzoimomoizozzo af18463b beba430f
tuesday-oxlloimomzoeloloilolfo dc06cb23 85addb21
tuesday-oxlloiroddoidodoxlollo 24323940 904976d8
tuesday-oxlloxdoddoidodoilolzo 15f60221 ebbe4666
tuesday-oxlmoxdorroezozoezozzo 413664b0 4a6ac2cf
tuesday-oxmroemozdoxdodoxfoffo 8df8d829 c6819d5d
tuesday-oxrdoidoddoeloloimommo f48860a5 77eef340
tuesday-oxrmoemoddoxdozoelolzo 718543ea 8faa6ee0
tuesday-oxrroimoldoemomoimollo 11e652a3 7784d740
tuesday-oxrroirorzoxzofoifofmo 1e959fbf 1dd71189
wednesday-oefdoxfolroxroroedodmo 9ae860c6 2b658ea8
wednesday-oeffoerorloiroroxrorzo 6de40a22 59b8061f
wednesday-oefloilolfoxfozoxdoddo 7459a4da 4e3e9b6a
wednesday-oefroxfozloerodoidoddo c9fcbfd4 077de715
wednesday-oeldoilolroelofoxzozro 5012c01e 009e6d45
wednesday-oeldoimolloelofoxlollo 1f63c653 02099ad2
wednesday-oelloelolzoizozoilommo 7ec24b21 a3e6bf3c
wednesday-oelmoerolroezozoezoddo c022537e bfe8dfaf
wednesday-oelmoirorloefofoezommo 8019cd32 7addd30e
wednesday-oelroemomloelofoxlomlo 312d1ce9 42378c08
wednesday-oemdoifolloxlozoizoldo fb769a0d 046b1178
wednesday-oemmoelozroifofoezommo 74b0ab9c 5f10c5ca
wednesday-oerloelolfoeloloxdoddo b90d67e8 d0b49f24
wednesday-oerloelomloxloloxrolmo 0098db43 70c98a54
wednesday-oermoilolloilodoedodro c521c40b ba175bc9
wednesday-oermoxlolroefofoizommo 51a49e97 6326978a
wednesday-oerroerolloxloroerommo c03154e8 ebfbfc05
wednesday-oiddoerorroxzoloxdoooo 3c0ff4ab 7f28ba7a
wednesday-oiddoimomroifofoxloddo c353a548 7b8373f6
wednesday-oidfoerorfoeloloxzozzo 96df4a91 2aab3e60
wednesday-oidfoiforroeroroirordo 32e11d0c bb5e9067
wednesday-oidfoilolfoxroroxrorro 9a182a28 5ca5a1dd
wednesday-oidloilolmoefofoezorro 6a97a8a2 36f6c3ae
wednesday-oidloilozloeloloirorzo 703100d6 ffd7983f
wednesday-oiffoemomloifofoedommo 9ed1a15f ced0c3f6
wednesday-oiffoimomfoioodoxdoddo bc187144 097e6a0c
wednesday-oiffoxmomroxlodoidoddo b3d46836 283fe80f
wednesday-oifloxlolzoefozoizozmo 76c1609f e5828eac
wednesday-oifroxrorzoxzodoidodlo 19c06fb7 ad68ad09
wednesday-oilloelolfoifodoidodlo 1c810004 39f0fd84
wednesday-oilloilolfoxfofoxlomro 2ebae138 f74f1115
wednesday-oilloilolmoxloroizorzo 10e3b88a 5c0f3a78
wednesday-oilloilolroelozoezozmo 86130f9d b6a3c26e
wednesday-oimloxlozloifofoxrorro 8f54cb77 15a4f510
wednesday-oimmoerorroiloloxrommo 7742fd71 413ef4f2
wednesday-oimmoifozzoeroroxrorro f4deb979 526604b7
wednesday-oirdoxlolzoefofoelollo e1ffce3a fc2e1325
wednesday-oirfoelolmoizozoilodro 62904937 34925cf2
wednesday-oxdloilorroxroroirordo 7d174238 75a6a8b7
wednesday-oxfloilolmoezozoxlomlo 581c1b3d 51a6ead4
wednesday-oxfroxrofroelodoeoommo bb372a78 9b1dd2ad
wednesday-oxlloilolloerofoidodro 21d2c698 05d24aaa
wednesday-oxlloimozzoxfofoxlollo d1cb3e18 20b731c1
wednesday-oxlloxmomloifozoxzozzo 9b34c035 121af0a4
wednesday-oxmmoilorloeroloidoddo 14e56ccd 84ec2e5c
wednesday-oxmmoilozzoiloloirorlo bc279a76 61508801
wednesday-oxrloelolzoxzozoezorro 20f9092a 0bc83c32
wednesday-oxrloilolmoeroroerormo b6ca9e0e 2257e7cc
wednesday-oxrroirolzoxzoloirorzo 4199cc16 64a30cfc
wednesday-oxrroxrozzoizozoxlolzo ab7ad849 c2b4bfb0
thursday-oedfoefoffoimomoxzozlo db4e6170 bb3edccc
thursday-oedfoefofmoezozoxlolzo 2995a95b a5e9816b
thursday-oedmoxmodroezofoxlofro 5729a339 65bd9371
thursday-oefdoxdodfoeroroifoldo fcbd26a5 59d26179
thursday-oeffoedodroizozoxloddo 90112efc 3125968c
thursday-oeffoirorroerofoizolzo 8d696f0f 88eb63ac
thursday-oefroidodmoimomoezoddo b2865867 6f1ae467
thursday-oefroirorfoxzozoefoflo 21777cfa fad12238
thursday-oelfoefommoimozoxzollo 75c8ef4c 96c17e98
thursday-oelfoefozroimomoezoddo dd9b3e5a c5589aed
thursday-oelloefommoimomoilollo 17d538f9 29b3ea87
thursday-oelloefommoimomoxlozzo 7bcb4a95 416c1c99
thursday-oelloifofdoxroroelollo 0859b229 1a4c8ff0
thursday-oelloxmomzoxzozoxfoddo 32ac27ee d692529a
thursday-oemdoxfoddoimomoizodzo f0298bc2 c6c83a1f
thursday-oemmoirormoxfomoezozzo 709d4ada 23da26da
thursday-oemmoxrorfoerozoeoodlo 2e386fdf 989495e3
thursday-oerdoeroffoezozoezoddo ffe91070 7114efe1
thursday-oerfoefommoxmoroefolzo 827f7788 b77f8459
thursday-oerfoefommoxmoroxfoffo ad37bdcc a0694f0e
thursday-oerfoifozzoemomoxloldo 5102f154 41b0cfe2
thursday-oiddoimomroeroroirodfo 800e048e 8f784800
thursday-oiddoirorfoimomoiooooo d13520e5 4e2f9901
thursday-oiddoirormoxmoroelollo 1d5cd885 f06dcea9
thursday-oiddoirorroeroroelollo 75127852 2d15419d
thursday-oiddoirozroxroroilofdo bef01c3a c40d6f93
thursday-oidfoerormoxmomoizozzo 1e0f7fcb 8febcb5e
thursday-oidfoimozmoizozoxlolfo 9a221478 7d92a3ee
thursday-oiffoxmozzoxroroirorzo f930e485 55638fc5
thursday-oifroirorroifofoxfofro 327a6d9c 19751aba
thursday-oilfoxforfoeroroxzozfo 40b58892 bbd5f246
thursday-oilloxmomzoxzoloilollo 31109d46 1c594bfe
thursday-oimdoemorroxromoilolzo 786df8c4 ea5bce4c
thursday-oimmoerormoemomoefoffo 510c7a32 3c39abd3
thursday-oirdoefofroizomoxfofro 4de93948 0b91f633
thursday-oxddoedoffoxroroxlollo 1aeec696 0e8fe6e9
thursday-oxddoidommoemofoxfoffo b2aff78f 4505601d
thursday-oxdfoxfozfoezozoxzofro 91e1a02e 3bb5d7d4
thursday-oxdmoxdodzoxmomoefoddo b8f79b57 5da3e92a
thursday-oxffoimomzoezozoifofzo ec013562 ef233aac
thursday-oxffoirozzoxzofoelozro fcae43a4 2b8ef56d
thursday-oxffoxmozzoizozoxzolfo 41c749c6 19d9d82a
thursday-oxffoxrorzoxzoroxfofzo 6adc95b1 1ab5b77e
thursday-oxfroiroffoirofoefoffo d91a17d5 bee885e2
thursday-oxlloiroffoxzozoirolzo 96e799a8 27a3f82c
thursday-oxmmoedoddoxmomoeoodoo e8107205 8e91f53c
thursday-oxmmoerormoxzomoerorro f6539130 242b078a
thursday-oxrfoefoffoxrofoxfozlo f3fda1d8 d9361257
thursday-oxrfoxdodzoizozoxzofro 9b3384a5 75174529
thursday-oxrloedoddoxroroezozzo e59d7d29 45092153
friday-oedloelolmoemozoeooooo 37baf4c7 2dbff999
friday-oefdoefoddoizozoxdoffo 9f644a6f 5c25eb56
friday-oeffoidozzoxooroerofro be1f5469 b116466d
friday-oeffoxdodloedoroxmommo 63af6c6f 600abb5a
friday-oefloedolloxmomoizozmo 403f782f da237057
friday-oelloelofzoezomoimomfo a87ddd1c 2100c938
friday-oelloxlommoimomoimomzo 55cb0d2b 01b96d5d
friday-oemdoxfoffoedodoidoffo fc420464 98b43e02
friday-oermoimodzoidodoimomzo 201f0efb 16a8f449
friday-oerroilolloeloloirordo 5ac21ea8 23b9d6eb
friday-oerroimomdoxdodoidorro 040bece9 056b07e4
friday-oerroxloffoxooroeooddo 5d2a948e 4b666e59
friday-oiddoedomzoxloroirorro 634fea08 c6ef38dd
friday-oiddoedozzoezomoimozzo 4e0a44f0 79774829
friday-oiddoidodmoxzoloizomzo 02f4bc89 ca420fe2
friday-oiddoidodzoizoroirodmo 28ce8b66 0ba4236a
friday-oiddoidoldoimomoedodro 100d97d9 b5c9c21a
friday-oiddoidommoxlozoxzozmo bf3ddae4 4b31254d
friday-oiddoidozloxzozoimofzo cc7f86b6 25da60cc
friday-oidfoefoddoizozoezoffo 835ab078 f29601ac
friday-oidfoifommoeloloxrorzo 5efc48ea 1d821fba
friday-oidmoemoddoidomoizozzo f47e8864 2236c860
friday-oidroxdoddoedoloxdorro 86482200 6cc7a47f
friday-oifdoedofdoxzozoerorro 5f93306c 462d1b83
friday-oifdoefomdoxzoroxzomfo 29b0bd47 d1cdb880
friday-oiffoxdodzoidoroirorro 0e9d62b8 048125a3
friday-oildoxloddoidodoxzoffo 2a519dd4 914dfad6
friday-oilloxdoddoiloloizozro 018d8f95 5c8fafa5
friday-oilloxlolloemozoizoddo 77301666 4d09c536
friday-oimloilolmoxmodoidodro 350c00f2 4969f680
friday-oimmoidodfoxloloirorro 962dc366 fbfd2dc4
friday-oirloilomloiloloxrommo 60798679 03b4b734
friday-oirroemozzoxloloxroffo 942f102d 9a1186f3
friday-oirroidommoxloloerorro 15239556 791e5891
friday-oirroxdozloelozoirozzo 49d16ed1 e026ba5f
friday-oxddoidoddoxlodoxdoffo 31f76bd5 7d7566b3
friday-oxddoidoffoidomoemofdo 2a52f775 d505c930
friday-oxddoxdodloiloroxrorro 6522d615 da4c8625
friday-oxddoxmomdoidomoemoffo db9ca726 89a8efa5
friday-oxffoedolzoezozoimomfo 5c515645 0ff5fd8b
friday-oxffoidomdoemomoizozzo 2c681c5f 6653c4ff
friday-oxfmoidoddoemozoemoffo ff961e51 631b891b
friday-oxlmoiloddoidoloxrorfo 01fe5d5a 229fcf52
friday-oxmmoifoddoidomoemozzo 3f3b5d53 94087e08
friday-oxmmoxlolloiloloimozzo 2affa816 7e947a13
friday-oxrdoedodloiloloidoddo 6f74007f a2ffdd3e
friday-oxrdoidoddoezodoezozzo b6080f17 7d6ffdb0
friday-oxrfoefoddoedodoxdoffo d043719d 85739288
friday-oxrroedozzoizozoezoffo ac93e2b7 fa0dd54d
friday-oxrroxdozzoxdoroxdodro c3f0b002 240d8019
saturday-oedfoefofdoxroloilollo 080949fc 1f53b5fa
saturday-oedfoirorfoemoloxlollo 52c47feb 1b4249e4
saturday-oedmoemoddoxdodoilorlo 0574ef2b 52d26e93
saturday-oedmoimodroimomoxzozmo 22aedddc 83d95e52
saturday-oefdoidodmoemoloelozzo a7e0bfa8 f3bb8b61
saturday-oeffoedodfoemozoxlolfo 22c38f7a f0974aa3
saturday-oeffoimomdoirodoemozzo df716a9e d7e740ca
saturday-oeffoiroddoeroloizozro 182275dc d2763f8e
saturday-oeffoiroddoimomoxrorro be09131c 62673f73
saturday-oefmoimorroiroroeroffo 18e3bf60 42460d43
saturday-oeldoefoffoiroroilolmo 3e1bebca fb2c9c16
saturday-oelloefommoidodoxlollo 5d41a24f 1f209668
saturday-oelloiroffoxzozoizorfo 2d7708c7 9294d94e
saturday-oelloxdoddoxmozoimommo 2ecda80d c2ace6d7
saturday-oelloxfoffoidodoxlollo 9452b1c1 6cf75bc7
saturday-oelroerorzoidodoizozmo 940fb0ab 9b7c89bd
saturday-oelroirorfoezozoizofmo 5541f265 4fa89a3e
saturday-oemroedodroezozoxlorlo 61cd27ff 567762f2
saturday-oerloidodroemoroxmomro 571db098 50614a4e
saturday-oermoimorroezomoemozzo 3d6e9ae9 70575feb
saturday-oerroefomzoeooloilollo 36ab5044 2a9fff4d
saturday-oerroxroddoedodoilolfo 434004e0 628290fb
saturday-oiddoerorzoizomoilollo 85f0a23c 3aa5d665
saturday-oiddoxmomroxzozoxzoffo dbb20031 672eeb8c
saturday-oidmoirofroezodoizozfo bfc2169a 33e9932d
saturday-oidroirorroizozoxmomro b527126e baa2e32a
saturday-oifdoemomzoezozoelolmo bcc6c8c7 f21b5ac3
saturday-oiffoimorzoxzozoxzorfo 22d78759 da78ad66
saturday-oiffoxrormoimomoxrolfo 74317241 20ac624f
saturday-oiffoxrormoxromoemorlo 4875853d cca8a1b8
saturday-oifroirorzoxromoxzolro 226c84f3 fea4fc35
saturday-oilloxrozmoizoloelolmo e631362b 04ffb892
saturday-oimdoemorroeroroeloffo 3bcfe7d3 9d1ae78d
saturday-oimdoxrorroezozoerorro 83aaa215 3b024613
saturday-oimmoirozzoxzozoxmoffo 24e336c8 4e3cdaaa
saturday-oimroirozzoerozoerozfo 9ab97850 9467b0a6
saturday-oirmoemorroeromoxrollo a642c350 dc604379
saturday-oirroirozroerozoezozfo a00f625b 6042798a
saturday-oxdmoedofdoxdomoimolmo 9483e46d cd750563
saturday-oxdroemomzoxdodoimozzo 166240c9 bd946cb9
saturday-oxfdoxrozroizozoxzorfo 6f2b8314 14cfff51
saturday-oxffoemomzoxzozoizozlo 6e0ca28a e43854ab
saturday-oxffoxdozroxroroilolro 803c27a4 12b2f4db
saturday-oxfloirorzoizozoelolro 0cf5423a 0a203a39
saturday-oxldoirodroirozoerozmo 3b872c48 4b7c10aa
saturday-oxmmoirormoemoloilollo ee7049fa 4a59347e
saturday-oxmmoirormoemozoxzozro 6431e0f3 1cc79956
saturday-oxmroeforroxroroemorfo f863081f 0329ea23
saturday-oxrdoxdodroidodoxrormo ea4ecdfd 9fb6d12a
saturday-oxrroxforfoezozoxlolzo 5ae46009 a4d435d2
sunday-oedmoxmoffoxloroxfofdo 63423b34 5a049836
sunday-oeffoxdodloedofoifordo 84f5ad1e 6b45d899
sunday-oefloelommoelofoilollo bc8024c7 38833237
sunday-oelloedoffoedofoifoflo fc53d183 5d30578a
sunday-oelloelodzoxzozoirormo ac1321f5 97e07909
sunday-oelloimomloxloroxrorfo 509eeb61 7505792a
sunday-oemmoelozloxzoroidoddo e8e82110 0072ff57
sunday-oemmoifoddoxdozoefoffo b16cc21f 0cbab504
sunday-oerdoidozzoedoloxloldo d771e71a 70021438
sunday-oiddoedozloizofoioommo f9b58164 d39d8223
sunday-oiddoxlozzoedodoirofro f1ca22c8 aea99715
sunday-oidfoefoddoedodoidolro 5f5f9152 6ed4d8b0
sunday-oidfoelolfoiloloxlomfo 10cb7ce1 47fe9a71
sunday-oidfoelozzoifofoerommo 7fbece51 1f2a074d
sunday-oidfoifozmoedofoifoflo fe99591c 122ffb0b
sunday-oidfoxfolloidodoedorro 88522509 c3f21d7f
sunday-oidfoxfozzoiloloiloddo f4fe2995 6a8e798c
sunday-oidloelozzoezozoioollo 8f96d1b6 75ff6e74
sunday-oidloxdodmoezoroxroddo dac6048f c92fcea5
sunday-oidmoemozdoizodoilollo 8f789691 1463966b
sunday-oidroxloddoidoroxrorro 7384c7b5 a57ba968
sunday-oiffoedolfoezozoxooroo f9b13b87 986ea7fe
sunday-oiffoemozzoxzozoelommo 33a4cfaa 515d40f2
sunday-oiffoxdodloizozoedoffo 3029100f fc92f972
sunday-oiffoxdomloezozoeoommo b48d9fde 821ff0db
sunday-oifloxdodloilozoilofdo 6d4961e2 3bf90c6f
sunday-oilfoidodloxloroirorro 4aa96662 e79316c3
sunday-oimroedozzoizozoxrordo d62ecf3a 22d1c0ed
sunday-oirroelolfoxloloelorro ef2d9e52 26b2e203
sunday-oirroemozzoizozoilollo 56bc2829 d96d9776
sunday-oirroimofdoiloloedoffo 273e8874 329066df
sunday-oirroimomloxzozoedoddo 16eb9030 37946ffa
sunday-oxddoelodzoezozoxoodro 79e0155b c52ee7ab
sunday-oxddoidoddoiloroedodro d1150f9e bf19e1de
sunday-oxdfoilommoiloloelollo af8ac736 6db000a3
sunday-oxdfoimozzoxdoloirordo cf771360 63913312
sunday-oxdmoemoddoxdodoeroddo 93f5ecfa 2b8f981a
sunday-oxdroidolloxloroirofmo ca71c6b7 4e1b5938
sunday-oxfdoidodzoizozoilorro 479bd200 7353e569
sunday-oxfdoxdodfoxfofoifolmo af1456b9 061c7799
sunday-oxfdoxdoldoxdoroxrorlo 0e4d451e a1e57dc8
sunday-oxffoidoddoxdodoidofro 397d5cc8 7b3e2975
sunday-oxfmoefoddoezozoirorfo e0c141ed d2e220a3
sunday-oxfmoefoddoidodoidoddo 918529e3 4f77ac0d
sunday-oxfmoimozzoiloloelommo bd6f9d3e ca0e8e30
sunday-oxlloelozloxzozoxrormo ba14ee77 f0441522
sunday-oxlloifolzoezozoxfolro dd11fa0f 362ba779
sunday-oxmdoxdoddoelofoefoflo 9b1ecbc0 f9744cdc
sunday-oxmmoifofzoxzozoxfoflo 4e1d9430 80a9f4e2
sunday-oxrroelofloiloloelolfo 922847f6 1b04c389
