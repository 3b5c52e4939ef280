name,kind,ra,dec,magnitude,calibrator
Sirius,star,06:45:09,-16:42:58,-1.46,yes
Canopus,star,06:23:57,-52:41:44,-0.74,yes
Alpha Centauri,star,14:39:36,-60:50:02,-0.27,
Arcturus,star,14:15:40,+19:10:57,-0.05,yes
Vega,star,18:36:56,+38:47:01,0.03,yes
Rigel,star,05:14:32,-08:12:06,0.13,yes
Procyon,star,07:39:18,+05:13:30,0.34,yes
Achernar,star,01:37:43,-57:14:12,0.46,yes
Betelgeuse,star,05:55:10,+07:24:25,0.50,
Hadar,star,14:03:49,-60:22:23,0.61,yes
Acrux,star,12:26:36,-63:05:57,0.76,
Antares,star,16:29:24,-26:25:55,0.96,
Spica,star,13:25:12,-11:09:41,0.97,yes
Fomalhaut,star,22:57:39,-29:37:20,1.16,yes
Mimosa,star,12:47:43,-59:41:20,1.25,yes
Adhara,star,06:58:38,-28:58:20,1.50,yes
Gacrux,star,12:31:10,-57:06:48,1.64,yes
Miaplacidus,star,09:13:12,-69:43:02,1.69,yes
Alnilam,star,05:36:13,-01:12:07,1.69,yes
Alnair,star,22:08:14,-46:57:40,1.74,yes
Wezen,star,07:08:23,-26:23:36,1.83,yes
Avior,star,08:22:31,-59:30:34,1.86,yes
Peacock,star,20:25:39,-56:44:06,1.94,yes
Mirzam,star,06:22:42,-17:57:21,1.98,yes
Polaris,star,02:31:49,+89:15:51,1.98,
Alphard,star,09:27:35,-08:39:31,2.00,yes
Diphda,star,00:43:35,-17:59:12,2.02,yes
Menkent,star,14:06:41,-36:22:12,2.06,yes
Saiph,star,05:47:45,-09:40:11,2.09,yes
Muhlifain,star,12:41:31,-48:57:35,2.17,yes
Suhail,star,09:08:00,-43:25:57,2.21,yes
Aspidiske,star,09:17:05,-59:16:31,2.21,yes
Naos,star,08:03:35,-40:00:12,2.25,yes
Ankaa,star,00:26:17,-42:18:22,2.40,yes
Arneb,star,05:32:44,-17:49:20,2.58,yes
Gienah,star,12:15:48,-17:32:31,2.59,yes
Phact,star,05:39:39,-34:04:27,2.65,yes
Acamar,star,02:58:16,-40:18:17,2.88,yes
Zaurak,star,03:58:02,-13:30:31,2.95,yes
Large Magellanic Cloud,galaxy,05:23:35,-69:45:22,0.9,
Small Magellanic Cloud,galaxy,00:52:45,-72:49:43,2.7,
M31 Andromeda Galaxy,galaxy,00:42:44,+41:16:09,3.4,
NGC 5128 Centaurus A,galaxy,13:25:28,-43:01:09,6.8,
NGC 253 Sculptor Galaxy,galaxy,00:47:33,-25:17:18,7.1,
M83 Southern Pinwheel,galaxy,13:37:01,-29:51:57,7.5,
NGC 55,galaxy,00:14:54,-39:11:48,7.9,
M104 Sombrero Galaxy,galaxy,12:39:59,-11:37:23,8.0,
NGC 300,galaxy,00:54:53,-37:41:04,8.1,
NGC 1316 Fornax A,galaxy,03:22:42,-37:12:30,8.5,
NGC 4945,galaxy,13:05:27,-49:28:06,8.6,
M77,galaxy,02:42:41,-00:00:48,8.9,
NGC 1365,galaxy,03:33:36,-36:08:25,9.6,
NGC 4038 Antennae,galaxy,12:01:53,-18:52:03,10.3,
Carina Nebula,nebula,10:45:09,-59:52:04,1.0,
M42 Orion Nebula,nebula,05:35:17,-05:23:28,4.0,
M8 Lagoon Nebula,nebula,18:03:37,-24:23:12,6.0,
Helix Nebula,nebula,22:29:39,-20:50:14,7.6,
Tarantula Nebula,nebula,05:38:38,-69:05:42,8.0,
NGC 3132 Southern Ring,nebula,10:07:02,-40:26:11,9.9,
RCW 38,nebula,08:59:05,-47:30:39,,
Omega Centauri,cluster,13:26:47,-47:28:46,3.9,
47 Tucanae,cluster,00:24:05,-72:04:53,4.1,
Jewel Box,cluster,12:53:42,-60:22:00,4.2,
M41,cluster,06:46:00,-20:45:00,4.5,
NGC 6752,cluster,19:10:52,-59:59:04,5.4,
M79,cluster,05:24:11,-24:31:27,7.7,
Coalsack,cloud,12:50:00,-62:30:00,,
Vela C,cloud,09:00:00,-44:00:00,,
Lupus I,cloud,15:43:00,-34:09:00,,
Rho Ophiuchi,cloud,16:28:06,-24:32:30,,
