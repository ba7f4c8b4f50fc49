monday-oedloxlozloefofoxfozlo 9048a6e2 44d5c35a
monday-oedmoxfoffoefomoxdofdo 9df56e34 77994c5d
monday-oedmoxlolzoxfomoefoffo 34c94dfa 49b59d31
monday-oedroxrofloxforoifoffo 6c459db9 9894e9ce
monday-oefdoifodloxdodoxdommo a9ba9b71 56d94030
monday-oeffoirorloedoroizozmo d5ab1d47 df048612
monday-oefroxrordoidodoemommo 4b4d5bf9 719ddba9
monday-oelloeloffoirozoxzoffo 50d67639 998e854e
monday-oemfoedofroeroroimomzo a938b2ce e02e1dff
monday-oemroelozzoifofoxzollo d9b2a0bc 4f986d94
monday-oerloelozzoefomoxzodfo b586e25f 868f9a6e
monday-oerroifofdoizozoxzofmo a05e6999 79adc9e4
monday-oerroilodloefofoxfoflo f7d33c0d 57fcf14a
monday-oidfoxrorfoxzozoizozlo 0810d9b2 f7751c47
monday-oidloilofloxfodoedodfo a860fb67 181a2534
monday-oidloilorroifofoifozzo b83e208d de7ad44e
monday-oidmoelofzoizofoifozzo 890fa39d a26f29f5
monday-oidmoidolzoxzozoifodmo 90be3d64 151fa360
monday-oifdoedoddoizozoxmomfo b15875f1 6841b7cc
monday-oifdoefolroxzoroizozzo 13175909 c2f64e6f
monday-oifdoidoddoxfofoimodmo 0f0cad2e 81c91e6f
monday-oifdoidofzoizofoizozmo add0585b c74d14fb
monday-oifdoidorloefofoidodmo 04f8365f b1d66768
monday-oiffoerorloiroroeoollo 8466e0d3 f102a0b4
monday-oiffoerozloizozoizolfo 09cd730a 1132241e
monday-oiffoxrorloeromoimommo 68a6b733 a0956fdb
monday-oifloirorloizozoxmommo a7a7e017 fe30ca06
monday-oildoeroffoxzozoxzozdo e1156a53 a9e75a6f
monday-oilfoidodloerofoxmommo b6f39d45 8fcb3d08
monday-oilloelorloezozoizozzo 6276cb44 fb2fc42d
monday-oimmoifoddoirozoxzolmo 3d9d2351 ad14e532
monday-oimmoiroddoeroroimommo c153f0d2 ac642c65
monday-oirdoxfofdoxzozoezozfo 01804b02 b5c70f2a
monday-oirroerolroizozoeoollo 3e599874 2fa58da9
monday-oirroxdodzoxroroedozzo ba617964 1471f24c
monday-oxddoefofdoiroroidollo b5bcd46e 8d30ed25
monday-oxddoifozzoezodoedoddo 8a4a71ca 0e591c2c
monday-oxdfoxfodloidozoemommo ec46da48 c89c6705
monday-oxdloidodloifozoizodzo 17d70137 502ad4c2
monday-oxfdoirorroizodoedoddo edd1f5d2 69720665
monday-oxfdoxdozzoiroroezozfo fddd6af3 93d58f93
monday-oxffoelozroxrozoimomlo 0b0ba60d e03ce565
monday-oxffoerorloizozoxzozlo f9de9ce5 995d8868
monday-oxffoxdodloizomoemommo c1aed3d7 9db1945b
monday-oxffoxrorzoizozoemozmo fa636f47 526c633e
monday-oxfloxdoddoiroroefofmo e4c3aaa4 9a9d2741
monday-oxlloelozloxfomoemollo e49dbf8c 57604ea1
monday-oxmmoxroffoiroroxmomzo 28f5fb85 c0405354
monday-oxrloefolloizodoxfoffo a7c52f80 3ff9fb66
monday-oxrroxrolzoxzomoimozmo f571f670 171092a2
tuesday-oedmoimomzoizomoxfofmo 15dc3db9 517e7a01
tuesday-oeffoimomdoezodoilorzo cbe3629b 0f559d1b
tuesday-oeffoimomzoezozoizolro ab2971fb 0ccf0026
tuesday-oeffoxrozzoxzoloxfofzo 17743e7f 8f3eb9aa
tuesday-oefmoimordoiloloilozfo 852c716e b620f171
tuesday-oeldoilolmoimomoimomro 39635b53 4ae25962
tuesday-oeldoimolmoelozoemorro cbb6c6af f9bec0ca
tuesday-oelfoimomdoizofoelolfo 88b59218 80a9e83c
tuesday-oerdoemozzoezofoefoffo d5f3b016 f724e719
tuesday-oerfoxlolroelomoimomfo ae27e738 5802f22a
tuesday-oermoxrozdoilofoelozzo fcc89919 2d3aca1b
tuesday-oiddoilomzoizodoimozzo 1cbab68f 20af276f
tuesday-oiddoimomroelozoezofzo 2c9d53fe 0092569e
tuesday-oiddoimomzoilofoxfofzo 57830658 e2a9c09a
tuesday-oidloimomzoizozoizolro fae50e02 801d7ab9
tuesday-oidloxloldoezomoifozfo 079f3061 9e0a274f
tuesday-oidmoedolmoimofoiforro 797204e1 5c893e4e
tuesday-oidmoilorroemofoxmomfo 6882601b e0731d18
tuesday-oidmoimodmoelofoizozfo 361e5c56 38c6d034
tuesday-oifdoidorroxloloelolzo 27771516 f39e527f
tuesday-oifdoidozroizoloelolro 87b07abe ddf77caf
tuesday-oifdoimomroimomoilollo b2c8ac2f 6cacf00d
tuesday-oifdoimomroxmodoizozmo 22efc417 9217fcbf
tuesday-oiffoimomroxzofoefolro 03a20b52 0ffac298
tuesday-oiffoirorroizozoizomzo c3dd1bce 941712ac
tuesday-oifmoimozdoidodoemorro 41ab7410 ac73da72
tuesday-oilloerodloiloloilofzo effd2968 b5d60140
tuesday-oilloimomzoizozoimollo 8894d4c6 0f3bf02b
tuesday-oilroxdodroxlofoxforfo 60e8ee78 818e14ec
tuesday-oimdoedozroizozoizomfo 4fd7e328 48164f0d
tuesday-oimloedodroxzozoeooooo ddf8e532 8653750d
tuesday-oirdoimomzoxzozoizommo 949a03a7 ca7f0cdf
tuesday-oirloidommoedoloemommo 1c44c2c8 231f9640
tuesday-oxddoedodmoxmomoilorlo 04b558ad ec5d2692
tuesday-oxddoidodmoxloloeforfo df6780bb 8e5d50e8
tuesday-oxdloilolloeloloilozmo 26924cf5 a9aad762
tuesday-oxffoemozdoedodoxzozmo 69c167b2 fe5db650
tuesday-oxffoxdorroxdodoxfoflo 3b5392fa f2409077
tuesday-oxfloimomroilofoiloflo 25fb8724 74b07488
tuesday-oxfmoimomzoiloloilomlo 57fd7b0d 0ae0f9e0
tuesday-oxfroedozzoimomoizozzo af18463b beba430f
tuesday-oxlloimomzoeloloilolfo dc06cb23 b60e968b
tuesday-oxlloiroddoidodoxlollo 24323940 904976d8
tuesday-oxlloxdoddoidodoilolzo 15f60221 a2c1f2d2
tuesday-oxlmoxdorroezozoezozzo 413664b0 b079ed97
tuesday-oxmroemozdoxdodoxfoffo 8df8d829 6606709b
tuesday-oxrdoidoddoeloloimommo f48860a5 263085b5
tuesday-oxrmoemoddoxdozoelolzo 718543ea 302d568a
tuesday-oxrroimoldoemomoimollo 11e652a3 7784d740
tuesday-oxrroirorzoxzofoifofmo 1e959fbf 2bd1e2f0
wednesday-oefdoxfolroxroroedodmo 9ae860c6 d1a4c76b
wednesday-oeffoerorloiroroxrorzo 6de40a22 fae4f653
wednesday-oefloilolfoxfozoxdoddo 7459a4da 8a97fc76
wednesday-oefroxfozloerodoidoddo c9fcbfd4 f2df900d
wednesday-oeldoilolroelofoxzozro 5012c01e e7b6e2ea
wednesday-oeldoimolloelofoxlollo 1f63c653 9dbac953
wednesday-oelloelolzoizozoilommo 7ec24b21 dc2aae44
wednesday-oelmoerolroezozoezoddo c022537e 23eb2575
wednesday-oelmoirorloefofoezommo 8019cd32 7addd30e
wednesday-oelroemomloelofoxlomlo 312d1ce9 8ff9bcb5
wednesday-oemdoifolloxlozoizoldo fb769a0d d03caccc
wednesday-oemmoelozroifofoezommo 74b0ab9c 02ba147e
wednesday-oerloelolfoeloloxdoddo b90d67e8 32d321f9
wednesday-oerloelomloxloloxrolmo 0098db43 eb50b91f
wednesday-oermoilolloilodoedodro c521c40b b6a1691b
wednesday-oermoxlolroefofoizommo 51a49e97 6326978a
wednesday-oerroerolloxloroerommo c03154e8 e3c7ac63
wednesday-oiddoerorroxzoloxdoooo 3c0ff4ab 825a87b6
wednesday-oiddoimomroifofoxloddo c353a548 7b8373f6
wednesday-oidfoerorfoeloloxzozzo 96df4a91 2aab3e60
wednesday-oidfoiforroeroroirordo 32e11d0c cbd7b9ab
wednesday-oidfoilolfoxroroxrorro 9a182a28 5ca5a1dd
wednesday-oidloilolmoefofoezorro 6a97a8a2 36f6c3ae
wednesday-oidloilozloeloloirorzo 703100d6 a0a36bd5
wednesday-oiffoemomloifofoedommo 9ed1a15f 4a29c058
wednesday-oiffoimomfoioodoxdoddo bc187144 097e6a0c
wednesday-oiffoxmomroxlodoidoddo b3d46836 283fe80f
wednesday-oifloxlolzoefozoizozmo 76c1609f e5828eac
wednesday-oifroxrorzoxzodoidodlo 19c06fb7 ad68ad09
wednesday-oilloelolfoifodoidodlo 1c810004 39f0fd84
wednesday-oilloilolfoxfofoxlomro 2ebae138 f74f1115
wednesday-oilloilolmoxloroizorzo 10e3b88a 5c0f3a78
wednesday-oilloilolroelozoezozmo 86130f9d 2a4c8a4e
wednesday-oimloxlozloifofoxrorro 8f54cb77 950e6f18
wednesday-oimmoerorroiloloxrommo 7742fd71 413ef4f2
wednesday-oimmoifozzoeroroxrorro f4deb979 526604b7
wednesday-oirdoxlolzoefofoelollo e1ffce3a fc2e1325
wednesday-oirfoelolmoizozoilodro 62904937 34925cf2
wednesday-oxdloilorroxroroirordo 7d174238 75a6a8b7
wednesday-oxfloilolmoezozoxlomlo 581c1b3d 69717af3
wednesday-oxfroxrofroelodoeoommo bb372a78 9b1dd2ad
wednesday-oxlloilolloerofoidodro 21d2c698 b34c7ea9
wednesday-oxlloimozzoxfofoxlollo d1cb3e18 20b731c1
wednesday-oxlloxmomloifozoxzozzo 9b34c035 96b0ff6e
wednesday-oxmmoilorloeroloidoddo 14e56ccd 84ec2e5c
wednesday-oxmmoilozzoiloloirorlo bc279a76 7a7c82f5
wednesday-oxrloelolzoxzozoezorro 20f9092a a6b1b5b5
wednesday-oxrloilolmoeroroerormo b6ca9e0e 2257e7cc
wednesday-oxrroirolzoxzoloirorzo 4199cc16 64a30cfc
wednesday-oxrroxrozzoizozoxlolzo ab7ad849 c2b4bfb0
thursday-oedfoefoffoimomoxzozlo db4e6170 95a1f723
thursday-oedfoefofmoezozoxlolzo 2995a95b c8cf066a
thursday-oedmoxmodroezofoxlofro 5729a339 0ffb8178
thursday-oefdoxdodfoeroroifoldo fcbd26a5 c6008f05
thursday-oeffoedodroizozoxloddo 90112efc 7db04e52
thursday-oeffoirorroerofoizolzo 8d696f0f 88eb63ac
thursday-oefroidodmoimomoezoddo b2865867 13821178
thursday-oefroirorfoxzozoefoflo 21777cfa fad12238
thursday-oelfoefommoimozoxzollo 75c8ef4c 56aa9928
thursday-oelfoefozroimomoezoddo dd9b3e5a 8335c444
thursday-oelloefommoimomoilollo 17d538f9 3f617f0f
thursday-oelloefommoimomoxlozzo 7bcb4a95 ea888fb5
thursday-oelloifofdoxroroelollo 0859b229 1a4c8ff0
thursday-oelloxmomzoxzozoxfoddo 32ac27ee d692529a
thursday-oemdoxfoddoimomoizodzo f0298bc2 94d01b9c
thursday-oemmoirormoxfomoezozzo 709d4ada 23da26da
thursday-oemmoxrorfoerozoeoodlo 2e386fdf 989495e3
thursday-oerdoeroffoezozoezoddo ffe91070 1b36fd36
thursday-oerfoefommoxmoroefolzo 827f7788 d27e9ab0
thursday-oerfoefommoxmoroxfoffo ad37bdcc 4d08d18f
thursday-oerfoifozzoemomoxloldo 5102f154 81e37592
thursday-oiddoimomroeroroirodfo 800e048e 8f784800
thursday-oiddoirorfoimomoiooooo d13520e5 96b2fc2d
thursday-oiddoirormoxmoroelollo 1d5cd885 f06dcea9
thursday-oiddoirorroeroroelollo 75127852 66ee7ae4
thursday-oiddoirozroxroroilofdo bef01c3a c40d6f93
thursday-oidfoerormoxmomoizozzo 1e0f7fcb 8febcb5e
thursday-oidfoimozmoizozoxlolfo 9a221478 4d69efb4
thursday-oiffoxmozzoxroroirorzo f930e485 4c7bdbda
thursday-oifroirorroifofoxfofro 327a6d9c 8427d2fe
thursday-oilfoxforfoeroroxzozfo 40b58892 2e22993a
thursday-oilloxmomzoxzoloilollo 31109d46 1c594bfe
thursday-oimdoemorroxromoilolzo 786df8c4 ea5bce4c
thursday-oimmoerormoemomoefoffo 510c7a32 3c39abd3
thursday-oirdoefofroizomoxfofro 4de93948 3dce5a74
thursday-oxddoedoffoxroroxlollo 1aeec696 c724f87c
thursday-oxddoidommoemofoxfoffo b2aff78f 89f1911d
thursday-oxdfoxfozfoezozoxzofro 91e1a02e 3bb5d7d4
thursday-oxdmoxdodzoxmomoefoddo b8f79b57 bacfc7c6
thursday-oxffoimomzoezozoifofzo ec013562 5aa98ef1
thursday-oxffoirozzoxzofoelozro fcae43a4 0ce31b62
thursday-oxffoxmozzoizozoxzolfo 41c749c6 19d9d82a
thursday-oxffoxrorzoxzoroxfofzo 6adc95b1 1ab5b77e
thursday-oxfroiroffoirofoefoffo d91a17d5 bee885e2
thursday-oxlloiroffoxzozoirolzo 96e799a8 27a3f82c
thursday-oxmmoedoddoxmomoeoodoo e8107205 8e91f53c
thursday-oxmmoerormoxzomoerorro f6539130 242b078a
thursday-oxrfoefoffoxrofoxfozlo f3fda1d8 d9361257
thursday-oxrfoxdodzoizozoxzofro 9b3384a5 1948ca36
thursday-oxrloedoddoxroroezozzo e59d7d29 72c541c2
friday-oedloelolmoemozoeooooo 37baf4c7 7e54cbbe
friday-oefdoefoddoizozoxdoffo 9f644a6f 1bdcb06d
friday-oeffoidozzoxooroerofro be1f5469 378853ec
friday-oeffoxdodloedoroxmommo 63af6c6f 978d4366
friday-oefloedolloxmomoizozmo 403f782f 20d6457f
friday-oelloelofzoezomoimomfo a87ddd1c 77e0eaea
friday-oelloxlommoimomoimomzo 55cb0d2b 01b96d5d
friday-oemdoxfoffoedodoidoffo fc420464 ee4cb8b3
friday-oermoimodzoidodoimomzo 201f0efb fe6503a8
friday-oerroilolloeloloirordo 5ac21ea8 bfcd0a20
friday-oerroimomdoxdodoidorro 040bece9 6558e9eb
friday-oerroxloffoxooroeooddo 5d2a948e d9ab25e8
friday-oiddoedomzoxloroirorro 634fea08 c6ef38dd
friday-oiddoedozzoezomoimozzo 4e0a44f0 79774829
friday-oiddoidodmoxzoloizomzo 02f4bc89 ca420fe2
friday-oiddoidodzoizoroirodmo 28ce8b66 0ba4236a
friday-oiddoidoldoimomoedodro 100d97d9 4be2589b
friday-oiddoidommoxlozoxzozmo bf3ddae4 c86b2dc1
friday-oiddoidozloxzozoimofzo cc7f86b6 25da60cc
friday-oidfoefoddoizozoezoffo 835ab078 f29601ac
friday-oidfoifommoeloloxrorzo 5efc48ea 0ede5f25
friday-oidmoemoddoidomoizozzo f47e8864 6afb5cf9
friday-oidroxdoddoedoloxdorro 86482200 6cc7a47f
friday-oifdoedofdoxzozoerorro 5f93306c fb8d317a
friday-oifdoefomdoxzoroxzomfo 29b0bd47 3ac95262
friday-oiffoxdodzoidoroirorro 0e9d62b8 048125a3
friday-oildoxloddoidodoxzoffo 2a519dd4 5a60760c
friday-oilloxdoddoiloloizozro 018d8f95 cd68c545
friday-oilloxlolloemozoizoddo 77301666 4d09c536
friday-oimloilolmoxmodoidodro 350c00f2 4969f680
friday-oimmoidodfoxloloirorro 962dc366 b2ba3529
friday-oirloilomloiloloxrommo 60798679 40f34f76
friday-oirroemozzoxloloxroffo 942f102d cd0ee912
friday-oirroidommoxloloerorro 15239556 791e5891
friday-oirroxdozloelozoirozzo 49d16ed1 e026ba5f
friday-oxddoidoddoxlodoxdoffo 31f76bd5 7d7566b3
friday-oxddoidoffoidomoemofdo 2a52f775 d505c930
friday-oxddoxdodloiloroxrorro 6522d615 7448f14f
friday-oxddoxmomdoidomoemoffo db9ca726 07a5ff51
friday-oxffoedolzoezozoimomfo 5c515645 0ff5fd8b
friday-oxffoidomdoemomoizozzo 2c681c5f 13f22b73
friday-oxfmoidoddoemozoemoffo ff961e51 5d500dba
friday-oxlmoiloddoidoloxrorfo 01fe5d5a c39b0342
friday-oxmmoifoddoidomoemozzo 3f3b5d53 94087e08
friday-oxmmoxlolloiloloimozzo 2affa816 52746bfe
friday-oxrdoedodloiloloidoddo 6f74007f 12bb0085
friday-oxrdoidoddoezodoezozzo b6080f17 bb127b6b
friday-oxrfoefoddoedodoxdoffo d043719d 5eec54d8
friday-oxrroedozzoizozoezoffo ac93e2b7 45c54323
friday-oxrroxdozzoxdoroxdodro c3f0b002 ffe82e20
saturday-oedfoefofdoxroloilollo 080949fc 9d9c1f68
saturday-oedfoirorfoemoloxlollo 52c47feb cced0b57
saturday-oedmoemoddoxdodoilorlo 0574ef2b 766164a0
saturday-oedmoimodroimomoxzozmo 22aedddc 4403ae32
saturday-oefdoidodmoemoloelozzo a7e0bfa8 28193a82
saturday-oeffoedodfoemozoxlolfo 22c38f7a 05e3838c
saturday-oeffoimomdoirodoemozzo df716a9e d7e740ca
saturday-oeffoiroddoeroloizozro 182275dc d2763f8e
saturday-oeffoiroddoimomoxrorro be09131c 62673f73
saturday-oefmoimorroiroroeroffo 18e3bf60 cfacf69e
saturday-oeldoefoffoiroroilolmo 3e1bebca 02fdd98f
saturday-oelloefommoidodoxlollo 5d41a24f 046afeb9
saturday-oelloiroffoxzozoizorfo 2d7708c7 d620612a
saturday-oelloxdoddoxmozoimommo 2ecda80d dc105198
saturday-oelloxfoffoidodoxlollo 9452b1c1 14f59380
saturday-oelroerorzoidodoizozmo 940fb0ab 78ac4e4a
saturday-oelroirorfoezozoizofmo 5541f265 9122a30a
saturday-oemroedodroezozoxlorlo 61cd27ff 1779caa2
saturday-oerloidodroemoroxmomro 571db098 6b869dcb
saturday-oermoimorroezomoemozzo 3d6e9ae9 70575feb
saturday-oerroefomzoeooloilollo 36ab5044 1538998f
saturday-oerroxroddoedodoilolfo 434004e0 51fbd185
saturday-oiddoerorzoizomoilollo 85f0a23c 3aa5d665
saturday-oiddoxmomroxzozoxzoffo dbb20031 672eeb8c
saturday-oidmoirofroezodoizozfo bfc2169a 3a3f72a4
saturday-oidroirorroizozoxmomro b527126e baa2e32a
saturday-oifdoemomzoezozoelolmo bcc6c8c7 81088e61
saturday-oiffoimorzoxzozoxzorfo 22d78759 bd235bbb
saturday-oiffoxrormoimomoxrolfo 74317241 8dbe7829
saturday-oiffoxrormoxromoemorlo 4875853d cca8a1b8
saturday-oifroirorzoxromoxzolro 226c84f3 fea4fc35
saturday-oilloxrozmoizoloelolmo e631362b eea6e814
saturday-oimdoemorroeroroeloffo 3bcfe7d3 bff03dd9
saturday-oimdoxrorroezozoerorro 83aaa215 3b024613
saturday-oimmoirozzoxzozoxmoffo 24e336c8 160bfaab
saturday-oimroirozzoerozoerozfo 9ab97850 449e9777
saturday-oirmoemorroeromoxrollo a642c350 dc604379
saturday-oirroirozroerozoezozfo a00f625b e5fca6b7
saturday-oxdmoedofdoxdomoimolmo 9483e46d 2f0d73ca
saturday-oxdroemomzoxdodoimozzo 166240c9 242527dd
saturday-oxfdoxrozroizozoxzorfo 6f2b8314 14cfff51
saturday-oxffoemomzoxzozoizozlo 6e0ca28a e43854ab
saturday-oxffoxdozroxroroilolro 803c27a4 12b2f4db
saturday-oxfloirorzoizozoelolro 0cf5423a afba2bcf
saturday-oxldoirodroirozoerozmo 3b872c48 7e2ee432
saturday-oxmmoirormoemoloilollo ee7049fa a8af2307
saturday-oxmmoirormoemozoxzozro 6431e0f3 333fef87
saturday-oxmroeforroxroroemorfo f863081f 0329ea23
saturday-oxrdoxdodroidodoxrormo ea4ecdfd 64db2068
saturday-oxrroxforfoezozoxlolzo 5ae46009 a4d435d2
sunday-oedmoxmoffoxloroxfofdo 63423b34 9c194e73
sunday-oeffoxdodloedofoifordo 84f5ad1e 4c46d6bc
sunday-oefloelommoelofoilollo bc8024c7 6a105af8
sunday-oelloedoffoedofoifoflo fc53d183 217435d9
sunday-oelloelodzoxzozoirormo ac1321f5 13383b50
sunday-oelloimomloxloroxrorfo 509eeb61 e114cb56
sunday-oemmoelozloxzoroidoddo e8e82110 0072ff57
sunday-oemmoifoddoxdozoefoffo b16cc21f 3cdc2b8c
sunday-oerdoidozzoedoloxloldo d771e71a d88c6185
sunday-oiddoedozloizofoioommo f9b58164 a2dcacb1
sunday-oiddoxlozzoedodoirofro f1ca22c8 c94cd103
sunday-oidfoefoddoedodoidolro 5f5f9152 6ed4d8b0
sunday-oidfoelolfoiloloxlomfo 10cb7ce1 47fe9a71
sunday-oidfoelozzoifofoerommo 7fbece51 cc015109
sunday-oidfoifozmoedofoifoflo fe99591c 977e4006
sunday-oidfoxfolloidodoedorro 88522509 c3f21d7f
sunday-oidfoxfozzoiloloiloddo f4fe2995 87d1e0c3
sunday-oidloelozzoezozoioollo 8f96d1b6 75ff6e74
sunday-oidloxdodmoezoroxroddo dac6048f 6781fa04
sunday-oidmoemozdoizodoilollo 8f789691 8e842e75
sunday-oidroxloddoidoroxrorro 7384c7b5 aaa63fa5
sunday-oiffoedolfoezozoxooroo f9b13b87 326595a0
sunday-oiffoemozzoxzozoelommo 33a4cfaa dca9d46b
sunday-oiffoxdodloizozoedoffo 3029100f fc92f972
sunday-oiffoxdomloezozoeoommo b48d9fde b859f97e
sunday-oifloxdodloilozoilofdo 6d4961e2 b3292806
sunday-oilfoidodloxloroirorro 4aa96662 8716a7ac
sunday-oimroedozzoizozoxrordo d62ecf3a 22d1c0ed
sunday-oirroelolfoxloloelorro ef2d9e52 6da4b066
sunday-oirroemozzoizozoilollo 56bc2829 ce8be449
sunday-oirroimofdoiloloedoffo 273e8874 329066df
sunday-oirroimomloxzozoedoddo 16eb9030 fa8b1489
sunday-oxddoelodzoezozoxoodro 79e0155b 6608ce60
sunday-oxddoidoddoiloroedodro d1150f9e 0e2f4ad3
sunday-oxdfoilommoiloloelollo af8ac736 c5cefb9c
sunday-oxdfoimozzoxdoloirordo cf771360 89dbe52b
sunday-oxdmoemoddoxdodoeroddo 93f5ecfa e92e4238
sunday-oxdroidolloxloroirofmo ca71c6b7 6a61e961
sunday-oxfdoidodzoizozoilorro 479bd200 8adebc2c
sunday-oxfdoxdodfoxfofoifolmo af1456b9 061c7799
sunday-oxfdoxdoldoxdoroxrorlo 0e4d451e 30930c4f
sunday-oxffoidoddoxdodoidofro 397d5cc8 7b3e2975
sunday-oxfmoefoddoezozoirorfo e0c141ed 2467935e
sunday-oxfmoefoddoidodoidoddo 918529e3 953db9e6
sunday-oxfmoimozzoiloloelommo bd6f9d3e d7848f34
sunday-oxlloelozloxzozoxrormo ba14ee77 65840b68
sunday-oxlloifolzoezozoxfolro dd11fa0f 52a7aa42
sunday-oxmdoxdoddoelofoefoflo 9b1ecbc0 87abb0ad
sunday-oxmmoifofzoxzozoxfoflo 4e1d9430 b9e1ecc9
sunday-oxrroelofloiloloelolfo 922847f6 1b04c389
