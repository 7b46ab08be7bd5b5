id,time,rating,guests,colors
IMG_0001,2026-06-20 11:32:31.000,3.5,Ben,a5ff7b 80f57c b0a873 a6c884
IMG_0002,2026-06-20 11:32:31.700,2.5,Ben,a7ff7b 85f27a acaa71 acca8a
IMG_0003,2026-06-20 12:20:38.000,1.0,Ben,ff9faa e1b9aa c49e95 92dafd
IMG_0004,2026-06-20 12:38:03.000,4.5,Ana;Ben,da9db9 e97ea5 a7d1cc c2c17b
IMG_0005,2026-06-20 12:38:03.700,2.0,Ana;Ben,d99bb5 e579a3 afd0cc c4ba7c
IMG_0006,2026-06-20 13:04:31.000,4.0,Ben;Gran;Guest 27,9ea372 97b8c2 6fd2d4 9fde89
IMG_0007,2026-06-20 13:04:31.700,4.5,Ben;Gran;Guest 27,a19f70 96b4c4 67d4d3 a4de87
IMG_0008,2026-06-20 13:04:32.400,4.5,Ben;Gran;Guest 27,a39a6d 92b1c5 6bd7d5 a1e083
IMG_0009,2026-06-20 13:04:33.100,5,Ben;Gran;Guest 27,9b9b6f 92b7c4 69d9d5 a0e086
IMG_0010,2026-06-20 13:04:33.800,4.5,Ben;Gran;Guest 27,a0a272 97afc8 67dcd4 a4e685
IMG_0011,2026-06-20 13:28:45.000,1.5,Ben;Eli,c4ca9f ed9a79 cff3b2 d7fdbe
IMG_0012,2026-06-20 13:28:45.700,2.0,Ben;Eli,c4c9aa e79a76 cbf1b3 dcffbb
IMG_0013,2026-06-20 13:28:46.400,2.5,Ben;Eli,c4c6a8 e89976 caeeb4 d5ffbd
IMG_0014,2026-06-20 13:28:47.100,1.5,Ben;Eli,c4cbab eb957d cfefb4 d8febe
IMG_0015,2026-06-20 13:28:47.800,2.0,Ben;Eli,c7c3aa f29b7c cdf1ad d3ffbc
IMG_0016,2026-06-20 13:31:24.000,4.5,Ana;Ben;Guest 49,b6bc73 c49d9a dcad6a f790b1
IMG_0017,2026-06-20 13:31:24.700,4.0,Ana;Ben;Guest 49,b6bc76 c39798 ddb169 f092b2
IMG_0018,2026-06-20 13:31:25.400,4.0,Ana;Ben;Guest 49,b8b775 c6a091 dfb165 f491b2
IMG_0019,2026-06-20 13:31:26.100,5,Ana;Ben;Guest 49,bbc176 c29699 e5af68 ef94b9
IMG_0020,2026-06-20 13:31:26.800,5,Ana;Ben;Guest 49,babb77 c69d91 dcb56c ef98b5
IMG_0021,2026-06-20 13:31:27.500,3.0,Ana;Ben;Guest 49,b5ba76 c89994 e2af69 ed95b9
IMG_0022,2026-06-20 13:31:28.200,5,Ana;Ben;Guest 49,b5bd75 c39798 d8af6c f091b5
IMG_0023,2026-06-20 13:31:28.900,4.5,Ana;Ben;Guest 49,bcc278 c79a9b e3b168 f193b6
IMG_0024,2026-06-20 13:31:29.600,5,Ana;Ben;Guest 49,b6bf73 c39d95 e2b068 ed95b6
IMG_0025,2026-06-20 14:02:07.000,4.0,Ana,66a06a 86a8be 94c179 c3aa83
IMG_0026,2026-06-20 14:02:07.700,3.5,Ana,6ca168 8ca7bc 91ba79 c5ab80
IMG_0027,2026-06-20 14:02:08.400,3.5,Ana,6aa465 8aa8bc 91c17a c2a781
IMG_0028,2026-06-20 14:02:09.100,4.5,Ana,70a369 8ca9be 93c07f c8a987
IMG_0029,2026-06-20 14:02:09.800,3.5,Ana,6ea466 87a4c0 93c279 c1ac80
IMG_0030,2026-06-20 14:02:10.500,3.0,Ana,6da06b 85a6ba 90ba7e c9ab81
IMG_0031,2026-06-20 14:02:11.200,3.5,Ana,67a368 86aabf 8ec279 c3aa82
IMG_0032,2026-06-20 14:08:56.000,2.0,Ben;Gran;Guest 94,9abc97 3bc269 a4557e c18e6a
IMG_0033,2026-06-20 14:08:56.700,2.5,Ben;Gran;Guest 94,94bc9a 3ec26b a4557f c3956d
IMG_0034,2026-06-20 14:08:57.400,1.5,Ben;Gran;Guest 94,9dbc92 41bc6b a25e81 cb8e6a
IMG_0035,2026-06-20 14:08:58.100,1.5,Ben;Gran;Guest 94,9fbb92 3dc569 a55a83 c58d6a
IMG_0036,2026-06-20 14:08:58.800,1.5,Ben;Gran;Guest 94,96bd95 3dc26e a1587d c5926a
IMG_0037,2026-06-20 14:08:59.500,3.0,Ben;Gran;Guest 94,98c097 40c66f a05a81 c6916a
IMG_0038,2026-06-20 14:09:00.200,1.0,Ben;Gran;Guest 94,9dbd98 42bf6c a45980 c5976c
IMG_0039,2026-06-20 14:09:00.900,2.0,Ben;Gran;Guest 94,98ba92 3fc470 a35d82 c29767
IMG_0040,2026-06-20 14:09:01.600,1.5,Ben;Gran;Guest 94,93c194 41bd65 a65b84 c58b69
IMG_0041,2026-06-20 14:09:02.300,1.5,Ben;Gran;Guest 94,9bbf93 41be6a a5587d c6926c
IMG_0042,2026-06-20 14:28:28.000,2.0,Ana;Ben;Gran;Guest 55;Guest 69,965a6c 978d97 b7c4e4 9ab75c
IMG_0043,2026-06-20 14:28:28.700,1.0,Ana;Ben;Gran;Guest 55;Guest 69,8f5e6d 938898 bbc4dc 98bb5e
IMG_0044,2026-06-20 14:28:29.400,1.0,Ana;Ben;Gran;Guest 55;Guest 69,915e60 9e8b9f b4ccdc 9abc58
IMG_0045,2026-06-20 14:28:30.100,2.0,Ana;Ben;Gran;Guest 55;Guest 69,945f6b 968c9a b4c0dd 9bb75c
IMG_0046,2026-06-20 14:28:30.800,2.0,Ana;Ben;Gran;Guest 55;Guest 69,975e66 9d909d b3c7da 98be5e
IMG_0047,2026-06-20 14:28:31.500,1.5,Ana;Ben;Gran;Guest 55;Guest 69,975d69 9b8a97 b6c2db 93be5c
IMG_0048,2026-06-20 14:28:32.200,0.5,Ana;Ben;Gran;Guest 55;Guest 69,92626a 95909e bac4e0 95c15b
IMG_0049,2026-06-20 14:28:32.900,0.5,Ana;Ben;Gran;Guest 55;Guest 69,935f62 9a909e b9cae0 9cb95d
IMG_0050,2026-06-20 14:33:55.000,2.0,Ana;Cleo;Guest 53,b07d47 9f4d50 9ca260 8a4fb6
IMG_0051,2026-06-20 14:33:55.700,3.0,Ana;Cleo;Guest 53,af7552 9d5548 9f9f63 8350b5
IMG_0052,2026-06-20 14:33:56.400,3.0,Ana;Cleo;Guest 53,ad7c4c 9e584b 9c9a60 874bb3
IMG_0053,2026-06-20 14:33:57.100,3.0,Ana;Cleo;Guest 53,b17f4a 9c534b 9fa461 894cbc
IMG_0054,2026-06-20 14:36:34.000,2.5,Ben,c4913f c37e21 867aa4 96cda0
IMG_0055,2026-06-20 14:36:34.700,3.0,Ben,c98f3f bc7520 8772a8 90cd9e
IMG_0056,2026-06-20 14:36:35.400,3.0,Ben,c38e3d bf741d 8b72a4 93d1a5
IMG_0057,2026-06-20 14:36:36.100,2.5,Ben,cb9238 bf751d 8377ab 92d1a2
IMG_0058,2026-06-20 14:36:36.800,3.0,Ben,c78f43 c0761f 857ca4 90cd9e
IMG_0059,2026-06-20 14:36:37.500,2.5,Ben,c98c38 c2791d 8276a0 93cd9f
IMG_0060,2026-06-20 14:36:38.200,2.5,Ben,c5923a c37821 8874a5 8dd2a5
IMG_0061,2026-06-20 14:36:38.900,2.5,Ben,be8e3d c27721 8779a6 92d3a1
IMG_0062,2026-06-20 14:36:39.600,3.0,Ben,c58f40 b97622 8778a4 94cb9b
IMG_0063,2026-06-20 14:36:40.300,2.0,Ben,c48f43 be751b 7f75ab 8fd4a0
IMG_0064,2026-06-20 14:36:41.000,2.5,Ben,c5933d c0771f 8577a4 90cc9e
IMG_0065,2026-06-20 14:36:52.000,3.5,Ana;Ben;Eli;Guest 108,9698b9 86906a aaaf7a 7e8367
IMG_0066,2026-06-20 14:36:52.700,3.0,Ana;Ben;Eli;Guest 108,9499b9 8b8969 abb17f 7d8068
IMG_0067,2026-06-20 14:36:53.400,3.0,Ana;Ben;Eli;Guest 108,9298b8 8c8868 a8b782 7d8464
IMG_0068,2026-06-20 14:36:54.100,3.0,Ana;Ben;Eli;Guest 108,938fba 85886b a8b782 7c8769
IMG_0069,2026-06-20 14:36:54.800,4.0,Ana;Ben;Eli;Guest 108,9498b9 88896b abb182 7e836e
IMG_0070,2026-06-20 14:36:55.500,3.5,Ana;Ben;Eli;Guest 108,8e96be 868b6b abb37f 7e8968
IMG_0071,2026-06-20 14:36:56.200,2.5,Ana;Ben;Eli;Guest 108,8f99b8 868c6e a6b17c 80836d
IMG_0072,2026-06-20 14:36:56.900,4.0,Ana;Ben;Eli;Guest 108,9392bf 888e70 aab581 798666
IMG_0073,2026-06-20 15:25:13.000,2.5,Ana;Ben;Gran,7bae72 458b41 229d64 4a7d71
IMG_0074,2026-06-20 15:25:13.700,2.0,Ana;Ben;Gran,77ad74 468944 229c69 487c70
IMG_0075,2026-06-20 15:25:14.400,2.0,Ana;Ben;Gran,7aaf70 45833b 239d66 448371
IMG_0076,2026-06-20 15:25:15.100,2.5,Ana;Ben;Gran,79a86f 488640 259568 487d72
IMG_0077,2026-06-20 15:25:15.800,3.0,Ana;Ben;Gran,78a473 49833f 269a6a 477b6d
IMG_0078,2026-06-20 15:25:16.500,2.5,Ana;Ben;Gran,80ae6f 498541 1f9767 497e67
IMG_0079,2026-06-20 16:03:19.000,4.5,Ana;Guest 8,7bba75 813379 5d686e 82af2d
IMG_0080,2026-06-20 16:03:19.700,4.0,Ana;Guest 8,83c177 79337d 5c636a 84ab26
IMG_0081,2026-06-20 16:03:20.400,4.5,Ana;Guest 8,7fbc77 7e337b 57686c 82b129
IMG_0082,2026-06-20 16:03:21.100,4.0,Ana;Guest 8,7bbd77 7c307c 58656c 81ac28
IMG_0083,2026-06-20 16:03:21.800,5,Ana;Guest 8,84bd78 7f3571 56656b 87ac2a
IMG_0084,2026-06-20 16:03:22.500,5,Ana;Guest 8,7eba77 7c3782 58676c 80a72b
IMG_0085,2026-06-20 16:03:23.200,4.0,Ana;Guest 8,75bf6f 7d347a 58686d 85b026
IMG_0086,2026-06-20 16:03:23.900,5,Ana;Guest 8,83c171 76367b 596770 86ad29
IMG_0087,2026-06-20 16:03:24.600,4.5,Ana;Guest 8,7dc47a 85357d 5b696c 85ae27
IMG_0088,2026-06-20 16:03:25.300,4.5,Ana;Guest 8,7dc071 7c387b 55626d 86b12c
IMG_0089,2026-06-20 16:11:42.000,2.0,Ana;Ben;Guest 92,72be5d 5a5f80 898419 868164
IMG_0090,2026-06-20 16:11:42.700,1.5,Ana;Ben;Guest 92,71bf5a 58647e 848119 808561
IMG_0091,2026-06-20 16:11:43.400,1.0,Ana;Ben;Guest 92,72c25d 5f5e7d 85841d 877e60
IMG_0092,2026-06-20 16:11:44.100,1.5,Ana;Ben;Guest 92,70bd5a 5d5e7c 82841f 898461
IMG_0093,2026-06-20 16:11:44.800,1.5,Ana;Ben;Guest 92,6dbd54 5f6380 81871d 85865f
IMG_0094,2026-06-20 16:22:12.000,2.0,Guest 105;Guest 38,798a7b 4ba33e 7eac6f 5ca134
IMG_0095,2026-06-20 16:22:12.700,2.5,Guest 105;Guest 38,7b8e77 4ba340 7bb370 5baa30
IMG_0096,2026-06-20 16:22:13.400,2.5,Guest 105;Guest 38,838f7a 52a33d 82b177 5aa836
IMG_0097,2026-06-20 16:22:14.100,2.5,Guest 105;Guest 38,7f8f81 4da342 7cb471 5ca732
IMG_0098,2026-06-20 16:22:14.800,2.5,Guest 105;Guest 38,7e8d78 51a338 7eb376 5ea52f
IMG_0099,2026-06-20 16:22:15.500,3.0,Guest 105;Guest 38,7f8c77 51a83f 82b473 5fab33
IMG_0100,2026-06-20 16:24:10.000,3.0,Ana;Gran;Guest 13;Guest 97,5d998d 777448 68925e 2da062
IMG_0101,2026-06-20 16:24:10.700,2.5,Ana;Gran;Guest 13;Guest 97,5c958a 6f7248 699463 2ca364
IMG_0102,2026-06-20 16:24:11.400,2.0,Ana;Gran;Guest 13;Guest 97,619389 717648 699260 2f9768
IMG_0103,2026-06-20 16:36:19.000,4.0,Ana;Ben,8a7d74 1c6383 a99d73 75822b
IMG_0104,2026-06-20 16:36:19.700,4.0,Ana;Ben,857878 1e5d82 a7a075 74822c
IMG_0105,2026-06-20 17:52:54.000,5,Ana;Ben,876339 a39554 c5554e b95237
IMG_0106,2026-06-20 17:52:54.700,4.5,Ana;Ben,8d6535 a2934b c6554d b55633
IMG_0107,2026-06-20 17:52:55.400,5,Ana;Ben,8f6437 a69353 c8564d bb5234
IMG_0108,2026-06-20 17:52:56.100,3.5,Ana;Ben,936737 ae9750 cb5749 bc5333
IMG_0109,2026-06-20 17:52:56.800,4.5,Ana;Ben,8a6133 a59056 c8534e b6522d
IMG_0110,2026-06-20 17:52:57.500,4.5,Ana;Ben,8c6b3b a39458 c65a4d b85530
IMG_0111,2026-06-20 17:52:58.200,5,Ana;Ben,906339 a58f54 c8564c b55233
IMG_0112,2026-06-20 17:52:58.900,4.5,Ana;Ben,8e5e3d 9f8f51 c9564a b85434
IMG_0113,2026-06-20 17:52:59.600,4.5,Ana;Ben,8f6536 a49454 c7554f b95335
IMG_0114,2026-06-20 17:53:00.300,4.5,Ana;Ben,8a6239 ab9653 c65a4e bc513a
IMG_0115,2026-06-20 17:53:01.000,4.5,Ana;Ben,8a6236 a79054 cc574c b85534
IMG_0116,2026-06-20 18:23:50.000,3.0,,815304 ab7b55 914329 a17e88
IMG_0117,2026-06-20 18:23:50.700,4.0,,895402 a4844d 873a22 a07d8d
IMG_0118,2026-06-20 18:23:51.400,2.5,,895400 a67d53 89491a 9f8289
IMG_0119,2026-06-20 18:23:52.100,3.0,,855700 ab8350 8b411e 9c7c8a
IMG_0120,2026-06-20 18:23:52.800,2.5,,894f00 a57f52 853d23 9d8089
IMG_0121,2026-06-20 18:41:36.000,4.0,Ben;Gran,b63d71 895775 5a5602 943b1a
IMG_0122,2026-06-20 18:41:36.700,3.5,Ben;Gran,b74173 87596f 5a5300 983619
IMG_0123,2026-06-20 18:41:37.400,3.5,Ben;Gran,b4437a 87546d 5b5100 8f381b
IMG_0124,2026-06-20 18:41:38.100,3.0,Ben;Gran,b64275 885570 584f00 913716
IMG_0125,2026-06-20 18:41:38.800,4.5,Ben;Gran,b73a71 88556f 605600 953c1a
IMG_0126,2026-06-20 19:30:18.000,4.5,Ana;Ben;Guest 52,b95254 a54951 9b6346 9a6f2b
IMG_0127,2026-06-20 19:30:18.700,4.5,Ana;Ben;Guest 52,b64855 a54f4e 9d684b a46d26
IMG_0128,2026-06-20 19:30:19.400,3.5,Ana;Ben;Guest 52,b95358 a54b52 a05d40 9d6d2e
IMG_0129,2026-06-20 19:30:20.100,4.0,Ana;Ben;Guest 52,b8505f a94e52 9a6245 9e6d2b
IMG_0130,2026-06-20 19:42:04.000,2.0,Ben;Dev;Gran,9f470d b27136 8f4940 c24d16
IMG_0131,2026-06-20 19:42:04.700,2.0,Ben;Dev;Gran,a24a14 b07239 8e4f44 c45715
IMG_0132,2026-06-20 19:42:05.400,2.5,Ben;Dev;Gran,a04f13 b27331 8f4e45 bf5313
IMG_0133,2026-06-20 19:52:06.000,3.5,Ben;Gran,8d6776 8d4b4f 669970 8a7759
IMG_0134,2026-06-20 19:52:06.700,3.5,Ben;Gran,856b7b 934b51 5f9b6b 8f6f59
IMG_0135,2026-06-20 19:52:07.400,3.5,Ben;Gran,8e6a75 934a4c 649765 876e56
IMG_0136,2026-06-20 19:56:17.000,3.0,Ana;Ben;Gran;Guest 34,934825 a3814f 9b3c5a af4195
IMG_0137,2026-06-20 20:15:21.000,4.5,Ana;Dev;Guest 11;Guest 15,2b3382 3d046c 332a6c 2d0237
IMG_0138,2026-06-20 20:15:21.700,4.0,Ana;Dev;Guest 11;Guest 15,2c3180 3b0770 34256c 300036
IMG_0139,2026-06-20 20:15:22.400,4.5,Ana;Dev;Guest 11;Guest 15,2c3486 3d0471 383268 300036
IMG_0140,2026-06-20 20:15:23.100,4.5,Ana;Dev;Guest 11;Guest 15,2b3281 390473 372f66 2f0640
IMG_0141,2026-06-20 20:15:23.800,4.0,Ana;Dev;Guest 11;Guest 15,303582 3b0473 3a2c6f 32063a
IMG_0142,2026-06-20 20:15:24.500,4.0,Ana;Dev;Guest 11;Guest 15,253484 3b0b70 3c2d67 360239
IMG_0143,2026-06-20 20:15:25.200,4.0,Ana;Dev;Guest 11;Guest 15,2c3585 3e0470 32306f 31003f
IMG_0144,2026-06-20 20:18:25.000,2.5,Ben;Dev;Gran;Uncle Femi,234c9c 672a81 0f48d3 524464
IMG_0145,2026-06-20 20:18:25.700,2.0,Ben;Dev;Gran;Uncle Femi,27559f 692c83 094cd2 593e6a
IMG_0146,2026-06-20 20:18:26.400,1.5,Ben;Dev;Gran;Uncle Femi,2253a6 692684 084ed4 554368
IMG_0147,2026-06-20 20:18:27.100,2.5,Ben;Dev;Gran;Uncle Femi,2552a1 682982 0b4fd4 514367
IMG_0148,2026-06-20 20:18:27.800,1.5,Ben;Dev;Gran;Uncle Femi,2a509e 6d2e86 094cd0 503f60
IMG_0149,2026-06-20 20:18:28.500,1.0,Ben;Dev;Gran;Uncle Femi,1d55a2 663486 0454d4 4f4467
IMG_0150,2026-06-20 22:00:06.000,1.5,Gran,633c52 262154 4f5651 416264
IMG_0151,2026-06-20 22:00:06.700,3.0,Gran,593c50 251758 535858 416262
IMG_0152,2026-06-20 22:00:07.400,1.5,Gran,5e3d4b 291959 4d575a 3b6662
IMG_0153,2026-06-20 22:00:08.100,2.0,Gran,5e3e4b 271e5c 535950 3a5e5d
IMG_0154,2026-06-20 22:19:11.000,4.0,,32375f 314d83 3448a1 156d95
IMG_0155,2026-06-20 22:19:11.700,4.0,,2d355b 36497d 37459f 15719b
IMG_0156,2026-06-20 22:19:12.400,4.0,,333a58 385084 2f42a4 186d97
IMG_0157,2026-06-20 22:19:13.100,5,,303d5d 334c7f 34449d 136c9a
IMG_0158,2026-06-20 22:19:13.800,4.0,,34375d 30517e 3442a1 146d98
IMG_0159,2026-06-20 22:19:14.500,3.5,,3c3d62 334e83 33439f 156d9a
IMG_0160,2026-06-20 22:19:15.200,4.0,,303d57 354f82 32419f 14669b
