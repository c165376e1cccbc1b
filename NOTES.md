# Notes

## Open questions
- SPEC.md says that verify mode "multiplies numbers read from a file and prints them". That could
  mean the products alone. It prints both operands and the product.
- SPEC.md doesn't define "reliably faster" or "too noisy". README.md gives the definitions in use.

## Rules that must always hold
1. A product is exact. No carry is lost, and none overflows a limb.
2. A product has no more limbs than its two operands together, and no leading zero limb.
3. Schoolbook, Karatsuba and the hybrid give the same product, whatever the threshold.
4. The schoolbook kernel writes into space that was sized beforehand, and never allocates or frees.
5. I'm never told that recursion pays at a size where it wasn't measured to be reliably faster. A
   size that was too noisy to tell is flagged.
6. Saving and merging reports loses no run, and counts none twice.
