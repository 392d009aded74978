// Times the calls that README.md says are quick, on set cases and on drawn ones of the same kinds.

import ./speed/big_jobs
import ./speed/ceilings
import ./speed/common_keys
import ./speed/nothing_scarce
import ./speed/one_scarce

fn main() {
  nothing_scarce.check_a_catalog()
  for seed in 0..2 { nothing_scarce.check_drawn(seed) }

  one_scarce.check_files()
  one_scarce.check_small_machines()
  for seed in 0..8 { one_scarce.check_drawn(seed) }

  big_jobs.check_one_big_job()
  for seed in 0..12 { big_jobs.check_drawn(seed) }

  common_keys.check_a_base_and_choices()
  for seed in 0..3 { common_keys.check_drawn(seed) }

  ceilings.check_licenses()
  for seed in 0..8 { ceilings.check_drawn(seed) }
}
