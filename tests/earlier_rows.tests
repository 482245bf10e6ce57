// Rows that the fourth version wrote under `fake_keys`, before rows had a checksum. Never
// regenerate them. test/demo.py has rows of every version, with real encryption.

// Ann, just after `enrol_ann_encrypted`.
pub const earlier_new_row = """
  879221f428af4392b6b1cee9ec1df182241f2248e000e000061b80c3c90182214f14b958524151414141414141414141
  414141414141414141414141414141414141414141414445794d7a51314e6a63344f5441784d6a4d304e5459334f446b
  775f6b6c4277714642554a585872306b365f4569364c77c07e5760
  """

// Ann, after 363154 was accepted and she then had four misses.
pub const earlier_row_with_misses = """
  879221f428af4392b6b1cee9ec1df182241f2248e0041bb781950320061b80c3c90182214f14b9585241514141414141
  41414141414141414141414141414141414141414141414141414445794d7a51314e6a63344f5441784d6a4d304e5459
  334f446b775f6b6c4277714642554a585872306b365f4569364c77c07e5760
  """

// Cy, who was enrolled with the short seed JBSWY.
pub const three_byte_row = """
  879221f428af4392b6b1cee9ec1df182241f2248e000e000061b80c3c90182214f14b9583b4167414141414141414141
  4141414141414141414141414141414141414141414145686c624a2d7931516a7a545a4b583868416a79684945664159
  c07e5760
  """

// Di, who was enrolled with the short seed AE.
pub const one_byte_row = """
  879221f428af4392b6b1cee9ec1df182241f2248e000e000061b80c3c90182214f14b958384177414141414141414141
  414141414141414141414141414141414141414141414146425f53544451425562593730756f34753836656245c07e57
  60
  """
