// The page as a whole. Every other page test is in the file that's named for its subject.
import test_tabs { open_tab }
import ./helpers { Ear }
import ./sound/speaker { Speaker }

with test_tabs, Speaker = Ear {}

test "random clicks and keys break nothing" {
  set_time_limit(120s)
  open_tab("/").run_random_steps(80)
}
