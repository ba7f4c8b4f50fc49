monday-oedloxlozloefofoxfozlo 9048a6e2 fb83f2c8 ac579f45
monday-oedmoxfoffoefomoxdofdo 9df56e34 7737decd c16aaef9
monday-oedmoxlolzoxfomoefoffo 34c94dfa c0af0640 b9b02780
monday-oedroxrofloxforoifoffo f302fdf0 2adf8181 1fc76268
monday-oefdoifodloxdodoxdommo a9ba9b71 3b52e107 8a254fc8
monday-oeffoirorloedoroizozmo d5ab1d47 ce7afa9d c9098d91
monday-oefroxrordoidodoemommo 08c6f814 0b70043e 38311182
monday-oelloeloffoirozoxzoffo 50d67639 e717e002 448db371
monday-oemfoedofroeroroimomzo a938b2ce f397c2b4 f4c86433
monday-oemroelozzoifofoxzollo d9b2a0bc 942650ac 031a24d0
monday-oerloelozzoefomoxzodfo b586e25f 84fdcdde e2ed510b
monday-oerroifofdoizozoxzofmo a05e6999 79adc9e4 b997cf4d
monday-oerroilodloefofoxfoflo f7d33c0d 4ce72c0e d7632a29
monday-oidfoxrorfoxzozoizozlo 0810d9b2 2783ee9f 54f6bb5a
monday-oidloilofloxfodoedodfo a860fb67 606636a0 e9c705e8
monday-oidloilorroifofoifozzo b83e208d 0f17c884 a041ddc7
monday-oidmoelofzoizofoifozzo 890fa39d 4ebd6380 74973dbf
monday-oidmoidolzoxzozoifodmo 90be3d64 e8c62def a753f049
monday-oifdoedoddoizozoxmomfo b15875f1 6841b7cc 75e048e6
monday-oifdoefolroxzoroizozzo 13175909 13b34f1e 91fe1e19
monday-oifdoidoddoxfofoimodmo 0f0cad2e e322b605 a4143e1e
monday-oifdoidofzoizofoizozmo add0585b c74d14fb ce23efde
monday-oifdoidorloefofoidodmo 04f8365f 08116a76 364b3b27
monday-oiffoerorloiroroeoollo 8466e0d3 9acb0384 176efba3
monday-oiffoerozloizozoizolfo 5e131592 692becfb df498297
monday-oiffoxrorloeromoimommo 68a6b733 401e6507 5f4b1e55
monday-oifloirorloizozoxmommo ec5a991d 24710b0a a1b3cfbe
monday-oildoeroffoxzozoxzozdo e1156a53 0c319132 c5adfc88
monday-oilfoidodloerofoxmommo b6f39d45 8fcb3d08 6ed72f81
monday-oilloelorloezozoizozzo 6276cb44 fb2fc42d 460294c6
monday-oimmoifoddoirozoxzolmo 3d9d2351 a95def8e ab9ab114
monday-oimmoiroddoeroroimommo c153f0d2 1b13667c 4acdf23d
monday-oirdoxfofdoxzozoezozfo 01804b02 c753c841 d5433ae0
monday-oirroerolroizozoeoollo 3e599874 98d29fde b7335796
monday-oirroxdodzoxroroedozzo 2a49e282 c709b440 7501fa46
monday-oxddoefofdoiroroidollo b5bcd46e 87352672 e7ed053c
monday-oxddoifozzoezodoedoddo 8a4a71ca 207d06d5 500ac83e
monday-oxdfoxfodloidozoemommo ec46da48 74b5089f 1cee5e04
monday-oxdloidodloifozoizodzo 17d70137 502ad4c2 1e8bb77e
monday-oxfdoirorroizodoedoddo edd1f5d2 69720665 52362473
monday-oxfdoxdozzoiroroezozfo fddd6af3 93d58f93 bdf27e13
monday-oxffoelozroxrozoimomlo 0b0ba60d c91ecc24 b74f012b
monday-oxffoerorloizozoxzozlo f9de9ce5 dd163486 f7133ef1
monday-oxffoxdodloizomoemommo c1aed3d7 830fca2e dd656e35
monday-oxffoxrorzoizozoemozmo fa636f47 33977306 2c1414c9
monday-oxfloxdoddoiroroefofmo e4c3aaa4 5d4bb934 04fc9895
monday-oxlloelozloxfomoemollo e49dbf8c 110b0abc f0990620
monday-oxmmoxroffoiroroxmomzo 28f5fb85 525b6811 4d352d9b
monday-oxrloefolloizodoxfoffo a7c52f80 1b5ecd8a a569ccfa
monday-oxrroxrolzoxzomoimozmo f571f670 171092a2 5a471f9a
tuesday-oedmoimomzoizomoxfofmo 15dc3db9 f3b839b0 5384ef31
tuesday-oeffoimomdoezodoilorzo cbe3629b 0f559d1b c70ed5c1
tuesday-oeffoimomzoezozoizolro ab2971fb 0ccf0026 61f30760
tuesday-oeffoxrozzoxzoloxfofzo 17743e7f 8f3eb9aa 9ce20eeb
tuesday-oefmoimordoiloloilozfo 852c716e b620f171 c160a52f
tuesday-oeldoilolmoimomoimomro 39635b53 024deb77 39ee5824
tuesday-oeldoimolmoelozoemorro cbb6c6af 51ecbfe2 c1b5f23e
tuesday-oelfoimomdoizofoelolfo 88b59218 cefce8fa d7b2ec29
tuesday-oerdoemozzoezofoefoffo d5f3b016 9128a2f0 ff14d543
tuesday-oerfoxlolroelomoimomfo ae27e738 1a2b64f1 b2042fee
tuesday-oermoxrozdoilofoelozzo fcc89919 0c15a0dd 6412fb91
tuesday-oiddoilomzoizodoimozzo 1e771f41 ca3f420a 241cbe53
tuesday-oiddoimomroelozoezofzo 2c9d53fe 0092569e b42e74e0
tuesday-oiddoimomzoilofoxfofzo 57830658 50f672fc 18a211d0
tuesday-oidloimomzoizozoizolro fae50e02 801d7ab9 25466154
tuesday-oidloxloldoezomoifozfo 079f3061 e129d3f6 fa25e308
tuesday-oidmoedolmoimofoiforro 797204e1 7da137fd c0b423fe
tuesday-oidmoilorroemofoxmomfo 6882601b bf9a224e 8b34b8b2
tuesday-oidmoimodmoelofoizozfo 361e5c56 b9b0510a 3065acb2
tuesday-oifdoidorroxloloelolzo 27771516 f39e527f 694a1605
tuesday-oifdoidozroizoloelolro 522e5c95 7f304606 95854137
tuesday-oifdoimomroimomoilollo b2c8ac2f ec651ae5 9703d12b
tuesday-oifdoimomroxmodoizozmo 22efc417 cd6b9f29 e23c72a2
tuesday-oiffoimomroxzofoefolro 03a20b52 0ffac298 9416a158
tuesday-oiffoirorroizozoizomzo c3dd1bce 37073754 6c3f21f9
tuesday-oifmoimozdoidodoemorro 41ab7410 b97be6b5 cf80c0d0
tuesday-oilloerodloiloloilofzo effd2968 9081268b 84a91b07
tuesday-oilloimomzoizozoimollo 8894d4c6 0f3bf02b de319918
tuesday-oilroxdodroxlofoxforfo 60e8ee78 818e14ec 46015c19
tuesday-oimdoedozroizozoizomfo 4fd7e328 0482eca5 e838519d
tuesday-oimloedodroxzozoeooooo ddf8e532 7d1147ee d9547d1c
tuesday-oirdoimomzoxzozoizommo 949a03a7 77d844ae b051eebd
tuesday-oirloidommoedoloemommo 1c44c2c8 231f9640 000cff63
tuesday-oxddoedodmoxmomoilorlo 04b558ad ec5d2692 dc71ca19
tuesday-oxddoidodmoxloloeforfo fb5cd311 80eabe7b a8c64950
tuesday-oxdloilolloeloloilozmo 26924cf5 a9aad762 8f95ee8d
tuesday-oxffoemozdoedodoxzozmo 69c167b2 efd035ed dcd2c2d4
tuesday-oxffoxdorroxdodoxfoflo 3b5392fa f2409077 1de8aff1
tuesday-oxfloimomroilofoiloflo 25fb8724 8efef08c aba8bf43
tuesday-oxfmoimomzoiloloilomlo 57fd7b0d fe3ec2f6 3063131c
tuesday-oxfroedozzoimomoizozzo af18463b beba430f ba9c7011
tuesday-oxlloimomzoeloloilolfo dc06cb23 85addb21 87bdd571
tuesday-oxlloiroddoidodoxlollo 24323940 904976d8 e6075a31
tuesday-oxlloxdoddoidodoilolzo 15f60221 ebbe4666 05263ef7
tuesday-oxlmoxdorroezozoezozzo 413664b0 4a6ac2cf 8bf06906
tuesday-oxmroemozdoxdodoxfoffo 8df8d829 c6819d5d 5b387208
tuesday-oxrdoidoddoeloloimommo f48860a5 77eef340 193c86ee
tuesday-oxrmoemoddoxdozoelolzo 5432448a efeda176 b5f86356
tuesday-oxrroimoldoemomoimollo 11e652a3 7784d740 d0920754
tuesday-oxrroirorzoxzofoifofmo 1e959fbf 1dd71189 1e91b35b
wednesday-oefdoxfolroxroroedodmo 9ae860c6 2b658ea8 964e1706
wednesday-oeffoerorloiroroxrorzo 6de40a22 59b8061f f766b1c5
wednesday-oefloilolfoxfozoxdoddo 7459a4da 4e3e9b6a 94602342
wednesday-oefroxfozloerodoidoddo c9fcbfd4 077de715 82701957
wednesday-oeldoilolroelofoxzozro 5012c01e 009e6d45 ab5af7ab
wednesday-oeldoimolloelofoxlollo 1f63c653 02099ad2 da75d42a
wednesday-oelloelolzoizozoilommo 7ec24b21 a3e6bf3c 90f004c4
wednesday-oelmoerolroezozoezoddo 01134c68 07662190 dd6e0e9a
wednesday-oelmoirorloefofoezommo 8019cd32 7addd30e d7794cd5
wednesday-oelroemomloelofoxlomlo 72068ac9 dfd65398 de227564
wednesday-oemdoifolloxlozoizoldo fb769a0d 046b1178 58040032
wednesday-oemmoelozroifofoezommo e1356dcf 3e1e641e 17a36a88
wednesday-oerloelolfoeloloxdoddo 0705bed4 e0d01cb8 20031c3e
wednesday-oerloelomloxloloxrolmo dbda5d1a 6273ed5c 0ec06220
wednesday-oermoilolloilodoedodro c521c40b ba175bc9 20c494f1
wednesday-oermoxlolroefofoizommo 51a49e97 6326978a 5eef2d33
wednesday-oerroerolloxloroerommo c03154e8 ebfbfc05 ce0ffada
wednesday-oiddoerorroxzoloxdoooo 3c0ff4ab 7f28ba7a 5bb8f72c
wednesday-oiddoimomroifofoxloddo c353a548 7b8373f6 2f78d3d3
wednesday-oidfoerorfoeloloxzozzo 96df4a91 2aab3e60 828ead14
wednesday-oidfoiforroeroroirordo 32e11d0c bb5e9067 0f720d3d
wednesday-oidfoilolfoxroroxrorro 9a182a28 5ca5a1dd 67cab906
wednesday-oidloilolmoefofoezorro 6a97a8a2 a68e890a 1d091fba
wednesday-oidloilozloeloloirorzo 703100d6 ffd7983f cb7c2a88
wednesday-oiffoemomloifofoedommo 10464df1 43567385 10b80610
wednesday-oiffoimomfoioodoxdoddo bc187144 097e6a0c 3d66b4b6
wednesday-oiffoxmomroxlodoidoddo b3d46836 283fe80f b725ac09
wednesday-oifloxlolzoefozoizozmo 76c1609f e5828eac 470ae8d0
wednesday-oifroxrorzoxzodoidodlo 19c06fb7 ad68ad09 25bd2327
wednesday-oilloelolfoifodoidodlo 1c810004 39f0fd84 dc57fdb4
wednesday-oilloilolfoxfofoxlomro 2ebae138 f74f1115 25623cf9
wednesday-oilloilolmoxloroizorzo 10e3b88a 291afd54 5b6f32c8
wednesday-oilloilolroelozoezozmo 86130f9d b6a3c26e 961f2804
wednesday-oimloxlozloifofoxrorro 8f54cb77 15a4f510 7ad1d0dc
wednesday-oimmoerorroiloloxrommo fac10694 eaf0fdb6 7cf7a58d
wednesday-oimmoifozzoeroroxrorro f4deb979 526604b7 fb81936b
wednesday-oirdoxlolzoefofoelollo e1ffce3a fc2e1325 f224a947
wednesday-oirfoelolmoizozoilodro 62904937 34925cf2 bbecf3a0
wednesday-oxdloilorroxroroirordo 7d174238 75a6a8b7 23b3853b
wednesday-oxfloilolmoezozoxlomlo 581c1b3d aa360faf b61e1dd1
wednesday-oxfroxrofroelodoeoommo bb372a78 9b1dd2ad 7fa07f18
wednesday-oxlloilolloerofoidodro 21d2c698 05d24aaa c6718f96
wednesday-oxlloimozzoxfofoxlollo d1cb3e18 20b731c1 f25c7e6b
wednesday-oxlloxmomloifozoxzozzo 9b34c035 121af0a4 0c19276b
wednesday-oxmmoilorloeroloidoddo 14e56ccd 84ec2e5c 2e630c0c
wednesday-oxmmoilozzoiloloirorlo bc279a76 61508801 70902330
wednesday-oxrloelolzoxzozoezorro 6d333a53 ed8fe79d 9de53c89
wednesday-oxrloilolmoeroroerormo b6ca9e0e 0334bdde 2f1bf47a
wednesday-oxrroirolzoxzoloirorzo 4199cc16 64a30cfc 2dda8a93
wednesday-oxrroxrozzoizozoxlolzo ab7ad849 c2b4bfb0 1e2fd8f1
thursday-oedfoefoffoimomoxzozlo db4e6170 bb3edccc 391dda3c
thursday-oedfoefofmoezozoxlolzo 2995a95b a5e9816b 2666cd45
thursday-oedmoxmodroezofoxlofro 5729a339 65bd9371 b2610263
thursday-oefdoxdodfoeroroifoldo fcbd26a5 59d26179 136e12c5
thursday-oeffoedodroizozoxloddo 90112efc 3125968c edd2014d
thursday-oeffoirorroerofoizolzo 8d696f0f 88eb63ac 6dbcefdc
thursday-oefroidodmoimomoezoddo cdd6dc8d 32bfac14 558c9d98
thursday-oefroirorfoxzozoefoflo 4b1ab85a ba8f5a6d 46719d2a
thursday-oelfoefommoimozoxzollo 75c8ef4c 96c17e98 70008116
thursday-oelfoefozroimomoezoddo 211117ad 46456ddd 2ee101fb
thursday-oelloefommoimomoilollo 17d538f9 29b3ea87 b24bb153
thursday-oelloefommoimomoxlozzo 7bcb4a95 416c1c99 6f13c9d1
thursday-oelloifofdoxroroelollo 3da93b0c 46c6e1ac 8bb80953
thursday-oelloxmomzoxzozoxfoddo 32ac27ee d692529a 1dff2437
thursday-oemdoxfoddoimomoizodzo f0298bc2 c6c83a1f 68a83b16
thursday-oemmoirormoxfomoezozzo 0ccbeaa4 a3020db7 6a3407e0
thursday-oemmoxrorfoerozoeoodlo 561aaad6 768167a3 6024937e
thursday-oerdoeroffoezozoezoddo 634fa410 f5fcbb1f e3c0fa64
thursday-oerfoefommoxmoroefolzo 8611500e 81f18f3b f98491c6
thursday-oerfoefommoxmoroxfoffo ad37bdcc a0694f0e 0cb2fca8
thursday-oerfoifozzoemomoxloldo 5102f154 41b0cfe2 49e694da
thursday-oiddoimomroeroroirodfo 800e048e 8f784800 efb52cd4
thursday-oiddoirorfoimomoiooooo d13520e5 4e2f9901 3a4408a3
thursday-oiddoirormoxmoroelollo be95e600 2dceb745 9b88a512
thursday-oiddoirorroeroroelollo 174f1317 fb4a58d3 0c041d0b
thursday-oiddoirozroxroroilofdo bef01c3a c40d6f93 1ca89248
thursday-oidfoerormoxmomoizozzo 1e0f7fcb 8febcb5e 7d5fd375
thursday-oidfoimozmoizozoxlolfo 4bb673b2 9661e137 baab74a9
thursday-oiffoxmozzoxroroirorzo 18f01365 9520658d 1bac1697
thursday-oifroirorroifofoxfofro 327a6d9c 19751aba aa5f6a7f
thursday-oilfoxforfoeroroxzozfo 40b58892 bbd5f246 4cf66bd1
thursday-oilloxmomzoxzoloilollo 31109d46 1c594bfe 605b2921
thursday-oimdoemorroxromoilolzo 74321812 05f75ea1 4c221592
thursday-oimmoerormoemomoefoffo 3d2c905a 3b769bd4 d23c4c76
thursday-oirdoefofroizomoxfofro 4de93948 0b91f633 16572d5e
thursday-oxddoedoffoxroroxlollo 1aeec696 0e8fe6e9 3f7e5afe
thursday-oxddoidommoemofoxfoffo b2aff78f 4505601d 8bf0be1b
thursday-oxdfoxfozfoezozoxzofro 91e1a02e 3bb5d7d4 0927fb9d
thursday-oxdmoxdodzoxmomoefoddo b8f79b57 5da3e92a 8e1d7232
thursday-oxffoimomzoezozoifofzo ec013562 ef233aac ce98c642
thursday-oxffoirozzoxzofoelozro fcae43a4 2b8ef56d 715a19f5
thursday-oxffoxmozzoizozoxzolfo 6dcb5777 0e1b7152 053f0d46
thursday-oxffoxrorzoxzoroxfofzo 6adc95b1 1ab5b77e bbe22a93
thursday-oxfroiroffoirofoefoffo 2624093a 9470d2f5 70f2b76b
thursday-oxlloiroffoxzozoirolzo 96e799a8 27a3f82c 1044354c
thursday-oxmmoedoddoxmomoeoodoo 717dc238 c1272e63 e9127c63
thursday-oxmmoerormoxzomoerorro 8d0cead3 64a0efb8 e3ede330
thursday-oxrfoefoffoxrofoxfozlo f3fda1d8 d9361257 5f5b8049
thursday-oxrfoxdodzoizozoxzofro 9b3384a5 75174529 8aa512e8
thursday-oxrloedoddoxroroezozzo e59d7d29 45092153 45266db1
friday-oedloelolmoemozoeooooo 696077bf 80f8f9f6 ce894ae8
friday-oefdoefoddoizozoxdoffo 0ac41b6d 247c91d4 45d28955
friday-oeffoidozzoxooroerofro 6cd5195f 4c404332 04335295
friday-oeffoxdodloedoroxmommo 90bd430f ec143d2d 73296f61
friday-oefloedolloxmomoizozmo 403f782f da237057 946e7f29
friday-oelloelofzoezomoimomfo a87ddd1c 2100c938 4d750693
friday-oelloxlommoimomoimomzo 22b51ca7 a770f5f2 c2f6d424
friday-oemdoxfoffoedodoidoffo 1a8d10c2 4980475c 958c6cb2
friday-oermoimodzoidodoimomzo 201f0efb 16a8f449 75fdd4da
friday-oerroilolloeloloirordo 5ac21ea8 23b9d6eb e704e519
friday-oerroimomdoxdodoidorro 040bece9 056b07e4 da8d0f77
friday-oerroxloffoxooroeooddo 1fd0db1b 343b858e 0e5625c7
friday-oiddoedomzoxloroirorro b59c1a1f 98b07a6a 51394ccc
friday-oiddoedozzoezomoimozzo ccae6e9b 41a735de e21b170a
friday-oiddoidodmoxzoloizomzo daa9e34e 5c2adc93 dee79e26
friday-oiddoidodzoizoroirodmo 8d0b862f b1e42c2a 838bfadf
friday-oiddoidoldoimomoedodro b1ce0d1e ef3a1cfb 96cb9c40
friday-oiddoidommoxlozoxzozmo 321458fc eb1ddf52 18244c1c
friday-oiddoidozloxzozoimofzo 4cf11fcc 4d6a56df a160095b
friday-oidfoefoddoizozoezoffo 835ab078 f29601ac d83b1bea
friday-oidfoifommoeloloxrorzo 5efc48ea 1d821fba 82e41ce1
friday-oidmoemoddoidomoizozzo f47e8864 2236c860 6c8b8811
friday-oidroxdoddoedoloxdorro 907f2d94 e9ce2728 f1c31863
friday-oifdoedofdoxzozoerorro 38656fff 2050e578 0df70b78
friday-oifdoefomdoxzoroxzomfo e786046d a1eb82cf f03d8724
friday-oiffoxdodzoidoroirorro 1da7aef5 ea37469e 3003671c
friday-oildoxloddoidodoxzoffo 2a519dd4 914dfad6 a574d5f6
friday-oilloxdoddoiloloizozro 018d8f95 5c8fafa5 772b64f6
friday-oilloxlolloemozoizoddo 77301666 4d09c536 e494a2eb
friday-oimloilolmoxmodoidodro 350c00f2 4969f680 2c754e77
friday-oimmoidodfoxloloirorro 962dc366 ce9980ab defff6a1
friday-oirloilomloiloloxrommo 60798679 03b4b734 7c53d0b4
friday-oirroemozzoxloloxroffo 942f102d 9a1186f3 cf29083f
friday-oirroidommoxloloerorro 15239556 791e5891 f68cd036
friday-oirroxdozloelozoirozzo 49d16ed1 e026ba5f 98c40888
friday-oxddoidoddoxlodoxdoffo 5053a623 cef80803 31ef289b
friday-oxddoidoffoidomoemofdo 2a52f775 d505c930 ff34e9e3
friday-oxddoxdodloiloroxrorro 6522d615 da4c8625 e41e7ece
friday-oxddoxmomdoidomoemoffo db9ca726 89a8efa5 499df8f6
friday-oxffoedolzoezozoimomfo 65e848b0 ba1d7f6d 4c7f1367
friday-oxffoidomdoemomoizozzo 4c96292a 81616ad9 855946f5
friday-oxfmoidoddoemozoemoffo ff961e51 631b891b 25b8548d
friday-oxlmoiloddoidoloxrorfo 01fe5d5a 229fcf52 1695cd92
friday-oxmmoifoddoidomoemozzo 3f3b5d53 94087e08 60f38bc7
friday-oxmmoxlolloiloloimozzo 2affa816 7e947a13 4a532d13
friday-oxrdoedodloiloloidoddo 6f74007f a2ffdd3e ec7ce58b
friday-oxrdoidoddoezodoezozzo a813ffae c7434cf8 ddba2f0d
friday-oxrfoefoddoedodoxdoffo 9c47b326 7cf4c88f f5af9998
friday-oxrroedozzoizozoezoffo ac93e2b7 fa0dd54d f16b79fd
friday-oxrroxdozzoxdoroxdodro c3f0b002 240d8019 c296c434
saturday-oedfoefofdoxroloilollo 080949fc 1f53b5fa 6591a447
saturday-oedfoirorfoemoloxlollo 52c47feb 1b4249e4 28fb40ce
saturday-oedmoemoddoxdodoilorlo 0574ef2b 52d26e93 cfed103a
saturday-oedmoimodroimomoxzozmo 22aedddc 83d95e52 854a5eab
saturday-oefdoidodmoemoloelozzo a7e0bfa8 f3bb8b61 97f46181
saturday-oeffoedodfoemozoxlolfo 22c38f7a efddc71c b6dc2a52
saturday-oeffoimomdoirodoemozzo df716a9e d7e740ca 1ac7e847
saturday-oeffoiroddoeroloizozro 182275dc d2763f8e 52cd42c9
saturday-oeffoiroddoimomoxrorro be09131c 62673f73 1be03e27
saturday-oefmoimorroiroroeroffo 18e3bf60 42460d43 2bb99695
saturday-oeldoefoffoiroroilolmo 3e1bebca fb2c9c16 2656c403
saturday-oelloefommoidodoxlollo 5d41a24f 1f209668 baf04a0c
saturday-oelloiroffoxzozoizorfo 2d7708c7 9294d94e 2c13eb8f
saturday-oelloxdoddoxmozoimommo 2ecda80d c2ace6d7 03b9d437
saturday-oelloxfoffoidodoxlollo 9452b1c1 6cf75bc7 2370dc31
saturday-oelroerorzoidodoizozmo 940fb0ab 9b7c89bd 04ba0774
saturday-oelroirorfoezozoizofmo 5541f265 4fa89a3e 0b7b94af
saturday-oemroedodroezozoxlorlo 61cd27ff 567762f2 d7384d4f
saturday-oerloidodroemoroxmomro 571db098 50614a4e 5ac47360
saturday-oermoimorroezomoemozzo 3d6e9ae9 70575feb f4e74801
saturday-oerroefomzoeooloilollo 36ab5044 2a9fff4d 08d49782
saturday-oerroxroddoedodoilolfo 434004e0 628290fb b747ec5b
saturday-oiddoerorzoizomoilollo 85f0a23c 3aa5d665 d8de0191
saturday-oiddoxmomroxzozoxzoffo dbb20031 672eeb8c 1bfd75a2
saturday-oidmoirofroezodoizozfo bfc2169a 33e9932d a689a936
saturday-oidroirorroizozoxmomro b527126e baa2e32a d85ece87
saturday-oifdoemomzoezozoelolmo bcc6c8c7 f21b5ac3 2bd95a35
saturday-oiffoimorzoxzozoxzorfo 22d78759 da78ad66 46ea3fc2
saturday-oiffoxrormoimomoxrolfo 74317241 20ac624f aa343036
saturday-oiffoxrormoxromoemorlo 4875853d cca8a1b8 7968fe54
saturday-oifroirorzoxromoxzolro 226c84f3 fea4fc35 231b0e38
saturday-oilloxrozmoizoloelolmo e631362b 04ffb892 80a1432d
saturday-oimdoemorroeroroeloffo 3bcfe7d3 9d1ae78d 21367744
saturday-oimdoxrorroezozoerorro 83aaa215 3b024613 6329288f
saturday-oimmoirozzoxzozoxmoffo 24e336c8 4e3cdaaa 671c89a3
saturday-oimroirozzoerozoerozfo 9ab97850 9467b0a6 c228f426
saturday-oirmoemorroeromoxrollo a642c350 dc604379 d731b6f5
saturday-oirroirozroerozoezozfo a00f625b 6042798a 44cad683
saturday-oxdmoedofdoxdomoimolmo 9483e46d cd750563 45cf187e
saturday-oxdroemomzoxdodoimozzo 166240c9 bd946cb9 aab843b5
saturday-oxfdoxrozroizozoxzorfo 6f2b8314 14cfff51 f0aa7439
saturday-oxffoemomzoxzozoizozlo 6e0ca28a e43854ab de320ea6
saturday-oxffoxdozroxroroilolro 803c27a4 12b2f4db 46cadf8f
saturday-oxfloirorzoizozoelolro 0cf5423a 0a203a39 8e3dac9e
saturday-oxldoirodroirozoerozmo 3b872c48 4b7c10aa 1a096f7f
saturday-oxmmoirormoemoloilollo ee7049fa 4a59347e 893c2716
saturday-oxmmoirormoemozoxzozro 6431e0f3 1cc79956 0d36a4a1
saturday-oxmroeforroxroroemorfo f863081f 0329ea23 5ceaaf07
saturday-oxrdoxdodroidodoxrormo ea4ecdfd 9fb6d12a 6ab2d614
saturday-oxrroxforfoezozoxlolzo 5ae46009 a4d435d2 ef9e831c
sunday-oedmoxmoffoxloroxfofdo 63423b34 5a049836 45b5e3c9
sunday-oeffoxdodloedofoifordo 84f5ad1e 6b45d899 6dab3f5d
sunday-oefloelommoelofoilollo bc8024c7 38833237 82660480
sunday-oelloedoffoedofoifoflo fc53d183 5d30578a b605b75a
sunday-oelloelodzoxzozoirormo ac1321f5 97e07909 f5b41915
sunday-oelloimomloxloroxrorfo 509eeb61 7505792a 7f216adc
sunday-oemmoelozloxzoroidoddo e8e82110 0072ff57 61cddf3d
sunday-oemmoifoddoxdozoefoffo b16cc21f 0cbab504 29dd0514
sunday-oerdoidozzoedoloxloldo d771e71a 70021438 42bd6301
sunday-oiddoedozloizofoioommo f9b58164 d39d8223 115d922f
sunday-oiddoxlozzoedodoirofro f1ca22c8 aea99715 d3a83908
sunday-oidfoefoddoedodoidolro 5f5f9152 6ed4d8b0 a271b385
sunday-oidfoelolfoiloloxlomfo 10cb7ce1 47fe9a71 7bca4758
sunday-oidfoelozzoifofoerommo 7fbece51 1f2a074d 6379e4f8
sunday-oidfoifozmoedofoifoflo fe99591c 122ffb0b ed6e4f21
sunday-oidfoxfolloidodoedorro 88522509 c3f21d7f 0bd8861a
sunday-oidfoxfozzoiloloiloddo f4fe2995 6a8e798c 9b8bee9d
sunday-oidloelozzoezozoioollo 8f96d1b6 75ff6e74 60711827
sunday-oidloxdodmoezoroxroddo dac6048f c579fb15 a3cb59bb
sunday-oidmoemozdoizodoilollo 8f789691 1463966b a062f483
sunday-oidroxloddoidoroxrorro 7384c7b5 a57ba968 3fc033f9
sunday-oiffoedolfoezozoxooroo f9b13b87 986ea7fe f5667e4b
sunday-oiffoemozzoxzozoelommo 33a4cfaa 515d40f2 3b95aa45
sunday-oiffoxdodloizozoedoffo 3029100f fc92f972 7afdd0bd
sunday-oiffoxdomloezozoeoommo b48d9fde 821ff0db 57864f05
sunday-oifloxdodloilozoilofdo 5b937e17 78e464f9 62264940
sunday-oilfoidodloxloroirorro 4aa96662 e79316c3 a9271abc
sunday-oimroedozzoizozoxrordo d62ecf3a 22d1c0ed 51e3509b
sunday-oirroelolfoxloloelorro ef2d9e52 26b2e203 0c7cb469
sunday-oirroemozzoizozoilollo 56bc2829 d96d9776 d54025a7
sunday-oirroimofdoiloloedoffo 273e8874 329066df c64ab728
sunday-oirroimomloxzozoedoddo 16eb9030 37946ffa a23d0108
sunday-oxddoelodzoezozoxoodro 79e0155b c52ee7ab e991aa2a
sunday-oxddoidoddoiloroedodro d1150f9e bf19e1de 8ffc913c
sunday-oxdfoilommoiloloelollo af8ac736 6db000a3 d5c00509
sunday-oxdfoimozzoxdoloirordo cf771360 63913312 117c7dad
sunday-oxdmoemoddoxdodoeroddo 93f5ecfa 2b8f981a b59e5140
sunday-oxdroidolloxloroirofmo ca71c6b7 4e1b5938 5cb840c1
sunday-oxfdoidodzoizozoilorro 479bd200 7353e569 b5afde8e
sunday-oxfdoxdodfoxfofoifolmo af1456b9 061c7799 ee9b7fac
sunday-oxfdoxdoldoxdoroxrorlo 0e4d451e a1e57dc8 f2abe2ff
sunday-oxffoidoddoxdodoidofro 397d5cc8 7b3e2975 c2b0fd7e
sunday-oxfmoefoddoezozoirorfo e0c141ed d2e220a3 6125fa17
sunday-oxfmoefoddoidodoidoddo 918529e3 4f77ac0d 23fdba39
sunday-oxfmoimozzoiloloelommo bd6f9d3e ca0e8e30 d66b860e
sunday-oxlloelozloxzozoxrormo ba14ee77 f0441522 16d4d90d
sunday-oxlloifolzoezozoxfolro dd11fa0f 362ba779 b6097c2c
sunday-oxmdoxdoddoelofoefoflo 9b1ecbc0 f9744cdc abf17c77
sunday-oxmmoifofzoxzozoxfoflo 4e1d9430 80a9f4e2 ca02a8fc
sunday-oxrroelofloiloloelolfo dae4fb49 42d0ba71 8d5840d7
