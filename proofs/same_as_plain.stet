// Why the loops in models/plain.stet give what base2's are claimed to. They agree after each pass.

import ../base2
import ../models/plain

pub proof fn logarithms_agree(n: u32) {
  require n > 0
  claim plain.log2(n) == base2.logarithm(n)

  prove every k in 0..=24 {
    plain.log2.given(n).after(k).mantissa == base2.extracted(n, k).0
      and plain.log2.given(n).after(k).exponent == base2.extracted(n, k).1
  }
}

pub proof fn powers_agree(exponent: Int) {
  claim plain.exp2(exponent) == base2.power(exponent)

  prove every k in 0..=24 {
    plain.exp2.given(exponent).after(k).mantissa == base2.product(base2.drop_of(exponent), k)
  }
}
