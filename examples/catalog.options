f0_0 f0_1 f0_2
f1_0 f1_1 f1_2 f1_3 f1_4 f1_5
f2_0 f2_1 f2_2 f2_3 f2_4 f2_5
f3_0 f3_1 f3_2
f4_0 f4_1 f4_2 f4_3
f5_0 f5_1 f5_2 f5_3 f5_4 f5_5
f6_0 f6_1 f6_2 f6_3 f6_4
f7_0 f7_1 f7_2 f7_3 f7_4 f7_5
f8_0 f8_1
f9_0 f9_1 f9_2 f9_3 f9_4 f9_5
f10_0 f10_1
f11_0 f11_1 f11_2 f11_3 f11_4
f12_0 f12_1 f12_2 f12_3
f13_0 f13_1 f13_2 f13_3 f13_4 f13_5
f14_0 f14_1 f14_2
f15_0 f15_1 f15_2
f16_0 f16_1 f16_2 f16_3 f16_4
f17_0 f17_1 f17_2 f17_3 f17_4 f17_5
f18_0 f18_1 f18_2 f18_3 f18_4 f18_5
f19_0 f19_1 f19_2 f19_3 f19_4
f20_0 f20_1 f20_2 f20_3 f20_4
f21_0 f21_1 f21_2
f22_0 f22_1 f22_2
f23_0 f23_1 f23_2
f24_0 f24_1 f24_2 f24_3 f24_4 f24_5
x0 x1 x2 x3 x4 x5 x6 x7 x8 x9 x10 x11 x12 x13 x14 x15 x16 x17 x18 x19 x20 x21 x22 x23 x24
