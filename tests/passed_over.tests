// A vehicle whose visits keep failing finds the point that works.
import roaming { Point }
import ./timed_site { Health, Mast, Setup, Site }

test "beside two points with no wire, a third that's mended at 3 s is serving by 5 s" {
  health = each(Health.has_no_wire, :ignores_polls)
  turn = each(1ms, 2ms, 5ms, 8ms)
  masts = [
    Mast { level: -70, since: 1s, health, mended_at: 3s },
    Mast { level: -50, since: 1s, health: :has_no_wire },
    Mast { level: -52, since: 1s, health: :has_no_wire },
    Mast { level: -60, until: 1s },
  ]

  var site = Site.new(masts, each(4..=50) - masts.size, Setup { turn })
  site.run_until(4900ms)
  before = site.delivered
  site.run_until(5s)
  expect site.vehicle.visit()?.point == 0 and site.delivered >= before + 9
}
