one_of(f0_0, f0_1, f0_2)
one_of(f1_0, f1_1, f1_2, f1_3, f1_4, f1_5)
one_of(f2_0, f2_1, f2_2, f2_3, f2_4, f2_5)
one_of(f3_0, f3_1, f3_2)
one_of(f4_0, f4_1, f4_2, f4_3)
one_of(f5_0, f5_1, f5_2, f5_3, f5_4, f5_5)
one_of(f6_0, f6_1, f6_2, f6_3, f6_4)
one_of(f7_0, f7_1, f7_2, f7_3, f7_4, f7_5)
one_of(f8_0, f8_1)
one_of(f9_0, f9_1, f9_2, f9_3, f9_4, f9_5)
one_of(f10_0, f10_1)
one_of(f11_0, f11_1, f11_2, f11_3, f11_4)
one_of(f12_0, f12_1, f12_2, f12_3)
one_of(f13_0, f13_1, f13_2, f13_3, f13_4, f13_5)
one_of(f14_0, f14_1, f14_2)
one_of(f15_0, f15_1, f15_2)
one_of(f16_0, f16_1, f16_2, f16_3, f16_4)
one_of(f17_0, f17_1, f17_2, f17_3, f17_4, f17_5)
one_of(f18_0, f18_1, f18_2, f18_3, f18_4, f18_5)
one_of(f19_0, f19_1, f19_2, f19_3, f19_4)
one_of(f20_0, f20_1, f20_2, f20_3, f20_4)
one_of(f21_0, f21_1, f21_2)
one_of(f22_0, f22_1, f22_2)
one_of(f23_0, f23_1, f23_2)
one_of(f24_0, f24_1, f24_2, f24_3, f24_4, f24_5)
x0 requires f0_1 or f0_0
f0_1 excludes f2_1
x1 requires f1_2 or f1_0
f1_3 excludes f3_2
x2 requires f2_5 or f2_3
f2_4 excludes f3_2
x3 requires f3_0 or f3_1
f3_1 excludes f1_2
x4 requires f4_2 or f4_3
f4_2 excludes f7_3
x5 requires f5_3 or f5_4
f5_4 excludes f6_4
x6 requires f6_4 or f6_1
f6_3 excludes f3_2
x7 requires f7_4 or f7_1
f7_3 excludes f8_1
x8 requires f8_0 or f8_1
f8_1 excludes f1_4
x9 requires f9_0 or f9_2
f9_1 excludes f7_1
x10 requires f10_1 or f10_0
f10_1 excludes f7_5
x11 requires f11_4 or f11_0
f11_4 excludes f10_1
x12 requires f12_1 or f12_0
f12_2 excludes f0_1
x13 requires f13_1 or f13_3
f13_3 excludes f11_1
x14 requires f14_1 or f14_2
f14_2 excludes f17_4
x15 requires f15_1 or f15_2
f15_2 excludes f16_1
x16 requires f16_4 or f16_2
f16_4 excludes f18_2
x17 requires f17_2 or f17_3
f17_3 excludes f18_3
x18 requires f18_0 or f18_3
f18_5 excludes f18_5
x19 requires f19_4 or f19_1
f19_1 excludes f18_4
x20 requires f20_2 or f20_4
f20_3 excludes f17_5
x21 requires f21_0 or f21_2
f21_2 excludes f1_3
x22 requires f22_2 or f22_1
f22_1 excludes f21_2
x23 requires f23_2 or f23_1
f23_2 excludes f20_1
x24 requires f24_4 or f24_1
f24_3 excludes f24_3
