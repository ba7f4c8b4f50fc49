monday-oedloxlozloefofoxfozlo fb1df0a1 44d5c35a
monday-oedmoxfoffoefomoxdofdo d0907740 77994c5d
monday-oedmoxlolzoxfomoefoffo 5502f643 df24cfa7
monday-oedroxrofloxforoifoffo 479be612 9894e9ce
monday-oefdoifodloxdodoxdommo 9c26e2b4 56d94030
monday-oeffoirorloedoroizozmo d37c0d88 df048612
monday-oefroxrordoidodoemommo 9b76f12f 719ddba9
monday-oelloeloffoirozoxzoffo c3abfd63 998e854e
monday-oemfoedofroeroroimomzo 6be83022 e02e1dff
monday-oemroelozzoifofoxzollo 860cea6d 4f986d94
monday-oerloelozzoefomoxzodfo 466333df 868f9a6e
monday-oerroifofdoizozoxzofmo b57c9afd 79adc9e4
monday-oerroilodloefofoxfoflo af74c648 57fcf14a
monday-oidfoxrorfoxzozoizozlo cead3602 f7751c47
monday-oidloilofloxfodoedodfo 08fb41c1 181a2534
monday-oidloilorroifofoifozzo b6817034 de7ad44e
monday-oidmoelofzoizofoifozzo 00c6ebb5 a26f29f5
monday-oidmoidolzoxzozoifodmo 89798fac 151fa360
monday-oifdoedoddoizozoxmomfo 7ec5d338 6841b7cc
monday-oifdoefolroxzoroizozzo f933927a c2f64e6f
monday-oifdoidoddoxfofoimodmo b013a15d 81c91e6f
monday-oifdoidofzoizofoizozmo 8d8843ef c74d14fb
monday-oifdoidorloefofoidodmo 42fda504 b1d66768
monday-oiffoerorloiroroeoollo fe2ceab6 f102a0b4
monday-oiffoerozloizozoizolfo 1a882c8b 1132241e
monday-oiffoxrorloeromoimommo c787c9ad a0956fdb
monday-oifloirorloizozoxmommo 4906cc82 fe30ca06
monday-oildoeroffoxzozoxzozdo c87e1b42 a9e75a6f
monday-oilfoidodloerofoxmommo 709799ff 8fcb3d08
monday-oilloelorloezozoizozzo 06294084 fb2fc42d
monday-oimmoifoddoirozoxzolmo ce3f834a ad14e532
monday-oimmoiroddoeroroimommo ec61f922 ac642c65
monday-oirdoxfofdoxzozoezozfo 0273dbc6 b5c70f2a
monday-oirroerolroizozoeoollo 9bf13eb7 2fa58da9
monday-oirroxdodzoxroroedozzo 307252a3 1471f24c
monday-oxddoefofdoiroroidollo 81ad3a8d 8d30ed25
monday-oxddoifozzoezodoedoddo 17385d1d 0e591c2c
monday-oxdfoxfodloidozoemommo e54173c1 c89c6705
monday-oxdloidodloifozoizodzo 16751217 502ad4c2
monday-oxfdoirorroizodoedoddo 530404f1 69720665
monday-oxfdoxdozzoiroroezozfo dbed8bea 93d58f93
monday-oxffoelozroxrozoimomlo 1d81f561 e03ce565
monday-oxffoerorloizozoxzozlo cb14c28f 995d8868
monday-oxffoxdodloizomoemommo ecc066a8 9db1945b
monday-oxffoxrorzoizozoemozmo e5482db3 526c633e
monday-oxfloxdoddoiroroefofmo a5ac8135 9a9d2741
monday-oxlloelozloxfomoemollo 619378c2 57604ea1
monday-oxmmoxroffoiroroxmomzo f16be450 c0405354
monday-oxrloefolloizodoxfoffo 2faea31a 3ff9fb66
monday-oxrroxrolzoxzomoimozmo a3a20b33 171092a2
tuesday-oedmoimomzoizomoxfofmo 9a69e188 517e7a01
tuesday-oeffoimomdoezodoilorzo d31c6dd2 0f559d1b
tuesday-oeffoimomzoezozoizolro 9fd73fb0 0ccf0026
tuesday-oeffoxrozzoxzoloxfofzo bc1d11ed 8f3eb9aa
tuesday-oefmoimordoiloloilozfo 4c1a0584 b620f171
tuesday-oeldoilolmoimomoimomro ac1a9ce0 4ae25962
tuesday-oeldoimolmoelozoemorro 02d97fed f9bec0ca
tuesday-oelfoimomdoizofoelolfo 0b8cfeca 80a9e83c
tuesday-oerdoemozzoezofoefoffo f86b711d f724e719
tuesday-oerfoxlolroelomoimomfo c434b972 5802f22a
tuesday-oermoxrozdoilofoelozzo 8ead33dc 2d3aca1b
tuesday-oiddoilomzoizodoimozzo 3638abc2 20af276f
tuesday-oiddoimomroelozoezofzo f7267890 0092569e
tuesday-oiddoimomzoilofoxfofzo 41e7b175 e2a9c09a
tuesday-oidloimomzoizozoizolro 870d8de7 801d7ab9
tuesday-oidloxloldoezomoifozfo d0bf4b3d 9e0a274f
tuesday-oidmoedolmoimofoiforro 51275131 5c893e4e
tuesday-oidmoilorroemofoxmomfo 5ad86113 e0731d18
tuesday-oidmoimodmoelofoizozfo 3b2d4411 38c6d034
tuesday-oifdoidorroxloloelolzo 0565083e f39e527f
tuesday-oifdoidozroizoloelolro 98cc4d7b ddf77caf
tuesday-oifdoimomroimomoilollo 3c1234d9 6cacf00d
tuesday-oifdoimomroxmodoizozmo 324e65ac 9217fcbf
tuesday-oiffoimomroxzofoefolro b22b2903 0ffac298
tuesday-oiffoirorroizozoizomzo 3e8720ea 941712ac
tuesday-oifmoimozdoidodoemorro 25ee3e3a ac73da72
tuesday-oilloerodloiloloilofzo 1ac822f8 b5d60140
tuesday-oilloimomzoizozoimollo 3040d2e6 0f3bf02b
tuesday-oilroxdodroxlofoxforfo 2a793de7 818e14ec
tuesday-oimdoedozroizozoizomfo ada16128 48164f0d
tuesday-oimloedodroxzozoeooooo 71ebb2bc 89f0eacd
tuesday-oirdoimomzoxzozoizommo 8e0b88ca ca7f0cdf
tuesday-oirloidommoedoloemommo ae8fc9f9 231f9640
tuesday-oxddoedodmoxmomoilorlo 4f4634c1 ec5d2692
tuesday-oxddoidodmoxloloeforfo c44c0613 8e5d50e8
tuesday-oxdloilolloeloloilozmo b5668650 a9aad762
tuesday-oxffoemozdoedodoxzozmo 92bd06cb fe5db650
tuesday-oxffoxdorroxdodoxfoflo 5d7ef62e f2409077
tuesday-oxfloimomroilofoiloflo 38291743 74b07488
tuesday-oxfmoimomzoiloloilomlo 3eca1769 0ae0f9e0
tuesday-oxfroedozzoimomoizozzo d0fafe60 beba430f
tuesday-oxlloimomzoeloloilolfo 978629b9 b60e968b
tuesday-oxlloiroddoidodoxlollo e6d6bc19 904976d8
tuesday-oxlloxdoddoidodoilolzo f3828bb3 a2c1f2d2
tuesday-oxlmoxdorroezozoezozzo 1de8f2fe b079ed97
tuesday-oxmroemozdoxdodoxfoffo 51f8561f 5b72b667
tuesday-oxrdoidoddoeloloimommo 57aa790b 263085b5
tuesday-oxrmoemoddoxdozoelolzo 8dc649c2 302d568a
tuesday-oxrroimoldoemomoimollo 379dd883 7784d740
tuesday-oxrroirorzoxzofoifofmo 2b6b3461 2bd1e2f0
wednesday-oefdoxfolroxroroedodmo 0e4409ce d1a4c76b
wednesday-oeffoerorloiroroxrorzo 046d7ed1 fae4f653
wednesday-oefloilolfoxfozoxdoddo 8809217a 8a97fc76
wednesday-oefroxfozloerodoidoddo 2a783cf3 f2df900d
wednesday-oeldoilolroelofoxzozro 1b41eb82 e7b6e2ea
wednesday-oeldoimolloelofoxlollo 2df4b4ef 9dbac953
wednesday-oelloelolzoizozoilommo 8a3dbd48 dc2aae44
wednesday-oelmoerolroezozoezoddo 75506f68 23eb2575
wednesday-oelmoirorloefofoezommo dba53809 7addd30e
wednesday-oelroemomloelofoxlomlo d32a0ae4 8ff9bcb5
wednesday-oemdoifolloxlozoizoldo 45dde58d d03caccc
wednesday-oemmoelozroifofoezommo d6366142 02ba147e
wednesday-oerloelolfoeloloxdoddo d0398318 32d321f9
wednesday-oerloelomloxloloxrolmo 8608c1d9 eb50b91f
wednesday-oermoilolloilodoedodro d4bf34e8 b6a1691b
wednesday-oermoxlolroefofoizommo deccae59 6326978a
wednesday-oerroerolloxloroerommo c26c599c e3c7ac63
wednesday-oiddoerorroxzoloxdoooo 7ccf7fa2 a26267e9
wednesday-oiddoimomroifofoxloddo 774166bd 7b8373f6
wednesday-oidfoerorfoeloloxzozzo 3c21111a 2aab3e60
wednesday-oidfoiforroeroroirordo 9737997b cbd7b9ab
wednesday-oidfoilolfoxroroxrorro 0cba3278 5ca5a1dd
wednesday-oidloilolmoefofoezorro d91f168e 36f6c3ae
wednesday-oidloilozloeloloirorzo 8feb795e a0a36bd5
wednesday-oiffoemomloifofoedommo 24762a64 4a29c058
wednesday-oiffoimomfoioodoxdoddo 5aba90bc 097e6a0c
wednesday-oiffoxmomroxlodoidoddo c2f7d342 283fe80f
wednesday-oifloxlolzoefozoizozmo 04501baa e5828eac
wednesday-oifroxrorzoxzodoidodlo 4e46d86f bbe84349
wednesday-oilloelolfoifodoidodlo ca46ba27 39f0fd84
wednesday-oilloilolfoxfofoxlomro c329cccb f74f1115
wednesday-oilloilolmoxloroizorzo 75450749 5c0f3a78
wednesday-oilloilolroelozoezozmo 7ca4b287 2a4c8a4e
wednesday-oimloxlozloifofoxrorro bf5cad9c 950e6f18
wednesday-oimmoerorroiloloxrommo 84549a5f 413ef4f2
wednesday-oimmoifozzoeroroxrorro a2eec0d8 526604b7
wednesday-oirdoxlolzoefofoelollo 7cc24aec fc2e1325
wednesday-oirfoelolmoizozoilodro aa3a6354 34925cf2
wednesday-oxdloilorroxroroirordo 58a6f2c0 75a6a8b7
wednesday-oxfloilolmoezozoxlomlo 1f5b54d7 69717af3
wednesday-oxfroxrofroelodoeoommo b462c983 9b1dd2ad
wednesday-oxlloilolloerofoidodro fb90b757 b34c7ea9
wednesday-oxlloimozzoxfofoxlollo 6bbe24bf 20b731c1
wednesday-oxlloxmomloifozoxzozzo 59b48e49 96b0ff6e
wednesday-oxmmoilorloeroloidoddo 75aaeac8 84ec2e5c
wednesday-oxmmoilozzoiloloirorlo 6905a406 7a7c82f5
wednesday-oxrloelolzoxzozoezorro f74bdbab a6b1b5b5
wednesday-oxrloilolmoeroroerormo 07fa24ad 2257e7cc
wednesday-oxrroirolzoxzoloirorzo 07bf8cb4 d1a72cd5
wednesday-oxrroxrozzoizozoxlolzo 7b1b6f9f c2b4bfb0
thursday-oedfoefoffoimomoxzozlo 2208a395 95a1f723
thursday-oedfoefofmoezozoxlolzo 662186f6 c8cf066a
thursday-oedmoxmodroezofoxlofro 9a76fc84 0ffb8178
thursday-oefdoxdodfoeroroifoldo cec22f98 c6008f05
thursday-oeffoedodroizozoxloddo 629d1e65 7db04e52
thursday-oeffoirorroerofoizolzo 2e877761 88eb63ac
thursday-oefroidodmoimomoezoddo 9fb6f16a 13821178
thursday-oefroirorfoxzozoefoflo 5f1852a7 fad12238
thursday-oelfoefommoimozoxzollo 320da665 56aa9928
thursday-oelfoefozroimomoezoddo b85eeac2 8335c444
thursday-oelloefommoimomoilollo cf08fd44 3f617f0f
thursday-oelloefommoimomoxlozzo 4524ddae ea888fb5
thursday-oelloifofdoxroroelollo eb7b49c3 1a4c8ff0
thursday-oelloxmomzoxzozoxfoddo 43d7d816 d692529a
thursday-oemdoxfoddoimomoizodzo 07e8706d 94d01b9c
thursday-oemmoirormoxfomoezozzo f3004e8a 23da26da
thursday-oemmoxrorfoerozoeoodlo 56457874 989495e3
thursday-oerdoeroffoezozoezoddo d6eff8f2 1b36fd36
thursday-oerfoefommoxmoroefolzo 8fdc73a0 d27e9ab0
thursday-oerfoefommoxmoroxfoffo e5475f96 4d08d18f
thursday-oerfoifozzoemomoxloldo 3368a60f 81e37592
thursday-oiddoimomroeroroirodfo 97531602 8f784800
thursday-oiddoirorfoimomoiooooo b616cd27 96b2fc2d
thursday-oiddoirormoxmoroelollo dfefc2c7 f06dcea9
thursday-oiddoirorroeroroelollo 2a47dc26 66ee7ae4
thursday-oiddoirozroxroroilofdo b37a0e09 c40d6f93
thursday-oidfoerormoxmomoizozzo 7f67b838 8febcb5e
thursday-oidfoimozmoizozoxlolfo b390ee30 4d69efb4
thursday-oiffoxmozzoxroroirorzo 49ec3fd3 4c7bdbda
thursday-oifroirorroifofoxfofro a5c0d626 8427d2fe
thursday-oilfoxforfoeroroxzozfo d85d4ea4 2e22993a
thursday-oilloxmomzoxzoloilollo b8d86077 1c594bfe
thursday-oimdoemorroxromoilolzo b730a6e9 ea5bce4c
thursday-oimmoerormoemomoefoffo 3678bfaf 3c39abd3
thursday-oirdoefofroizomoxfofro a1f8eaa9 3dce5a74
thursday-oxddoedoffoxroroxlollo 171338c8 c724f87c
thursday-oxddoidommoemofoxfoffo c4c45eb6 89f1911d
thursday-oxdfoxfozfoezozoxzofro c98ce697 3bb5d7d4
thursday-oxdmoxdodzoxmomoefoddo b1eaf3c0 bacfc7c6
thursday-oxffoimomzoezozoifofzo 7eaf89a7 5aa98ef1
thursday-oxffoirozzoxzofoelozro 149b2434 0ce31b62
thursday-oxffoxmozzoizozoxzolfo 76e520ed 19d9d82a
thursday-oxffoxrorzoxzoroxfofzo 2cd26fdb 1ab5b77e
thursday-oxfroiroffoirofoefoffo a8c69db8 bee885e2
thursday-oxlloiroffoxzozoirolzo 65473a18 27a3f82c
thursday-oxmmoedoddoxmomoeoodoo 23541049 8e91f53c
thursday-oxmmoerormoxzomoerorro 012e33fb 242b078a
thursday-oxrfoefoffoxrofoxfozlo 0e03f88e d9361257
thursday-oxrfoxdodzoizozoxzofro 3f1e6d18 1948ca36
thursday-oxrloedoddoxroroezozzo 8a1723ec 72c541c2
friday-oedloelolmoemozoeooooo 0fc523f0 7e54cbbe
friday-oefdoefoddoizozoxdoffo 2660692b 1bdcb06d
friday-oeffoidozzoxooroerofro 1a0bfc11 378853ec
friday-oeffoxdodloedoroxmommo 1a7d8571 978d4366
friday-oefloedolloxmomoizozmo 7821ef26 20d6457f
friday-oelloelofzoezomoimomfo 7aa383d1 77e0eaea
friday-oelloxlommoimomoimomzo 77af588d 01b96d5d
friday-oemdoxfoffoedodoidoffo ec34e7c7 ee4cb8b3
friday-oermoimodzoidodoimomzo 0656a226 fe6503a8
friday-oerroilolloeloloirordo ee802194 bfcd0a20
friday-oerroimomdoxdodoidorro ba81a38c 6558e9eb
friday-oerroxloffoxooroeooddo e81dd086 d9ab25e8
friday-oiddoedomzoxloroirorro da9f9278 c6ef38dd
friday-oiddoedozzoezomoimozzo 217a60a2 79774829
friday-oiddoidodmoxzoloizomzo 3debb54e ca420fe2
friday-oiddoidodzoizoroirodmo bc87787a 0ba4236a
friday-oiddoidoldoimomoedodro 25f439f0 4be2589b
friday-oiddoidommoxlozoxzozmo aa72a87c f7e20cdc
friday-oiddoidozloxzozoimofzo 8c05a00e 25da60cc
friday-oidfoefoddoizozoezoffo 2e5c258b f29601ac
friday-oidfoifommoeloloxrorzo 9003b76b 0ede5f25
friday-oidmoemoddoidomoizozzo 7ea073e5 6afb5cf9
friday-oidroxdoddoedoloxdorro c890ec22 6cc7a47f
friday-oifdoedofdoxzozoerorro b60f13cb fb8d317a
friday-oifdoefomdoxzoroxzomfo 111bc769 3ac95262
friday-oiffoxdodzoidoroirorro 378cb790 048125a3
friday-oildoxloddoidodoxzoffo 6316b3f6 5a60760c
friday-oilloxdoddoiloloizozro 5e0cc1f0 cd68c545
friday-oilloxlolloemozoizoddo ddaf1540 4d09c536
friday-oimloilolmoxmodoidodro 6e2f9663 4969f680
friday-oimmoidodfoxloloirorro d608b90f b2ba3529
friday-oirloilomloiloloxrommo 110cc4b3 40f34f76
friday-oirroemozzoxloloxroffo f606c0ac cd0ee912
friday-oirroidommoxloloerorro f66a4090 791e5891
friday-oirroxdozloelozoirozzo 561610c3 e026ba5f
friday-oxddoidoddoxlodoxdoffo bbd9648c 7d7566b3
friday-oxddoidoffoidomoemofdo a93d1aff d505c930
friday-oxddoxdodloiloroxrorro bc85526d 7448f14f
friday-oxddoxmomdoidomoemoffo 9be94d12 07a5ff51
friday-oxffoedolzoezozoimomfo 3805b195 0ff5fd8b
friday-oxffoidomdoemomoizozzo acf98296 13f22b73
friday-oxfmoidoddoemozoemoffo e165ee25 5d500dba
friday-oxlmoiloddoidoloxrorfo d484a428 c39b0342
friday-oxmmoifoddoidomoemozzo 4655df01 94087e08
friday-oxmmoxlolloiloloimozzo 77dcacfd 52746bfe
friday-oxrdoedodloiloloidoddo 844800a8 12bb0085
friday-oxrdoidoddoezodoezozzo 8e705ac0 bb127b6b
friday-oxrfoefoddoedodoxdoffo 3c757574 5eec54d8
friday-oxrroedozzoizozoezoffo e17a3598 45c54323
friday-oxrroxdozzoxdoroxdodro 114d3dee ffe82e20
saturday-oedfoefofdoxroloilollo ae7b591b 9d9c1f68
saturday-oedfoirorfoemoloxlollo 90abf62d cced0b57
saturday-oedmoemoddoxdodoilorlo e92cd74c 766164a0
saturday-oedmoimodroimomoxzozmo 0f3fbdcf 4403ae32
saturday-oefdoidodmoemoloelozzo 54732e3c 28193a82
saturday-oeffoedodfoemozoxlolfo 511705df 05e3838c
saturday-oeffoimomdoirodoemozzo 6fb57e18 d7e740ca
saturday-oeffoiroddoeroloizozro 06aac804 d2763f8e
saturday-oeffoiroddoimomoxrorro 51e67a9f 62673f73
saturday-oefmoimorroiroroeroffo 491bdfb0 cfacf69e
saturday-oeldoefoffoiroroilolmo a521a932 02fdd98f
saturday-oelloefommoidodoxlollo f8b92c28 046afeb9
saturday-oelloiroffoxzozoizorfo e9ff6d3b d620612a
saturday-oelloxdoddoxmozoimommo 5e946d30 dc105198
saturday-oelloxfoffoidodoxlollo 99d394be 14f59380
saturday-oelroerorzoidodoizozmo a256d72c 78ac4e4a
saturday-oelroirorfoezozoizofmo d49d5c98 9122a30a
saturday-oemroedodroezozoxlorlo f2ed712e 1779caa2
saturday-oerloidodroemoroxmomro b3f7a58a 6b869dcb
saturday-oermoimorroezomoemozzo 7acb07a3 70575feb
saturday-oerroefomzoeooloilollo b96c9d71 1538998f
saturday-oerroxroddoedodoilolfo 0647b22d 51fbd185
saturday-oiddoerorzoizomoilollo ac138290 3aa5d665
saturday-oiddoxmomroxzozoxzoffo 812f71ff 707fe62f
saturday-oidmoirofroezodoizozfo dea7ebf8 3a3f72a4
saturday-oidroirorroizozoxmomro 60d5c5e5 baa2e32a
saturday-oifdoemomzoezozoelolmo 3718c280 81088e61
saturday-oiffoimorzoxzozoxzorfo 7391b956 bd235bbb
saturday-oiffoxrormoimomoxrolfo 3d1fd9b7 8dbe7829
saturday-oiffoxrormoxromoemorlo a1f39aed cca8a1b8
saturday-oifroirorzoxromoxzolro 00248b35 fea4fc35
saturday-oilloxrozmoizoloelolmo 89c72ab3 eea6e814
saturday-oimdoemorroeroroeloffo f7aa2e61 bff03dd9
saturday-oimdoxrorroezozoerorro 3e857f74 3b024613
saturday-oimmoirozzoxzozoxmoffo e8f2b82c 160bfaab
saturday-oimroirozzoerozoerozfo 56a48101 449e9777
saturday-oirmoemorroeromoxrollo f07a5014 dc604379
saturday-oirroirozroerozoezozfo 50f8d16a e5fca6b7
saturday-oxdmoedofdoxdomoimolmo e56ae29b 2f0d73ca
saturday-oxdroemomzoxdodoimozzo 8ab1d1ea 242527dd
saturday-oxfdoxrozroizozoxzorfo 0db60db0 14cfff51
saturday-oxffoemomzoxzozoizozlo 052360d7 e43854ab
saturday-oxffoxdozroxroroilolro 7f3edf3e 12b2f4db
saturday-oxfloirorzoizozoelolro edb905c6 afba2bcf
saturday-oxldoirodroirozoerozmo 0e4c030f 7e2ee432
saturday-oxmmoirormoemoloilollo 26e0b800 a8af2307
saturday-oxmmoirormoemozoxzozro b5e9ecc2 333fef87
saturday-oxmroeforroxroroemorfo 24935d5f 0329ea23
saturday-oxrdoxdodroidodoxrormo 62812071 64db2068
saturday-oxrroxforfoezozoxlolzo d5d46f18 a4d435d2
sunday-oedmoxmoffoxloroxfofdo 3bf4c47e 9c194e73
sunday-oeffoxdodloedofoifordo aeafc410 4c46d6bc
sunday-oefloelommoelofoilollo c5103665 6a105af8
sunday-oelloedoffoedofoifoflo a13c554a 217435d9
sunday-oelloelodzoxzozoirormo 161c7ee8 13383b50
sunday-oelloimomloxloroxrorfo 61a5b50c e114cb56
sunday-oemmoelozloxzoroidoddo 4a90b015 fd30bf83
sunday-oemmoifoddoxdozoefoffo 8ce8392a 3cdc2b8c
sunday-oerdoidozzoedoloxloldo 28ad9c28 d88c6185
sunday-oiddoedozloizofoioommo ff5ce8aa a2dcacb1
sunday-oiddoxlozzoedodoirofro e3acc347 c94cd103
sunday-oidfoefoddoedodoidolro 04c3f747 6ed4d8b0
sunday-oidfoelolfoiloloxlomfo 6b74deea 47fe9a71
sunday-oidfoelozzoifofoerommo 937684b9 cc015109
sunday-oidfoifozmoedofoifoflo 8335821a 977e4006
sunday-oidfoxfolloidodoedorro f17d58c5 c3f21d7f
sunday-oidfoxfozzoiloloiloddo e3d495f3 87d1e0c3
sunday-oidloelozzoezozoioollo 5bacfbd0 75ff6e74
sunday-oidloxdodmoezoroxroddo 65d5f256 6781fa04
sunday-oidmoemozdoizodoilollo 2110cdb0 8e842e75
sunday-oidroxloddoidoroxrorro f1994983 aaa63fa5
sunday-oiffoedolfoezozoxooroo 0e47520b 326595a0
sunday-oiffoemozzoxzozoelommo 87c39694 dca9d46b
sunday-oiffoxdodloizozoedoffo 22faaae6 fc92f972
sunday-oiffoxdomloezozoeoommo c110edb3 b859f97e
sunday-oifloxdodloilozoilofdo 29b977f9 b3292806
sunday-oilfoidodloxloroirorro 6b288c58 8716a7ac
sunday-oimroedozzoizozoxrordo fbbaa5f1 22d1c0ed
sunday-oirroelolfoxloloelorro b4474d83 6da4b066
sunday-oirroemozzoizozoilollo f58445e1 ce8be449
sunday-oirroimofdoiloloedoffo f723b437 329066df
sunday-oirroimomloxzozoedoddo 9987ce12 fa8b1489
sunday-oxddoelodzoezozoxoodro 4a4f578d 6608ce60
sunday-oxddoidoddoiloroedodro cc76e66a 0e2f4ad3
sunday-oxdfoilommoiloloelollo e296f874 c5cefb9c
sunday-oxdfoimozzoxdoloirordo 7ab0b9a1 89dbe52b
sunday-oxdmoemoddoxdodoeroddo 1fe7d3a4 e92e4238
sunday-oxdroidolloxloroirofmo 0d65f8fd 6a61e961
sunday-oxfdoidodzoizozoilorro 585873ed 8adebc2c
sunday-oxfdoxdodfoxfofoifolmo 14f7c639 061c7799
sunday-oxfdoxdoldoxdoroxrorlo f8e5e237 30930c4f
sunday-oxffoidoddoxdodoidofro d19b5e65 7b3e2975
sunday-oxfmoefoddoezozoirorfo db9bcdcc 2467935e
sunday-oxfmoefoddoidodoidoddo 33d2f87a 953db9e6
sunday-oxfmoimozzoiloloelommo 0e0ab5ea d7848f34
sunday-oxlloelozloxzozoxrormo 996866e3 65840b68
sunday-oxlloifolzoezozoxfolro 5c2dac91 52a7aa42
sunday-oxmdoxdoddoelofoefoflo d4e4480c 87abb0ad
sunday-oxmmoifofzoxzozoxfoflo 993cea85 b9e1ecc9
sunday-oxrroelofloiloloelolfo dd13288c 1b04c389
