const muted = Controls { is_muted: true }
const lowered = Controls { fader: :off }

// A channel in one group, with one feed to a bus.
fn channel(tap: Tap, own: Controls, group: Controls, carrier: Carrier = :cable) -> Scene {
  Scene(
    [Place { name: "Ch 1", controls: own, groups: [0] }, Place { name: "Main" }],
    [Group { name: "Band", controls: group }],
    [Feed { from: 0, to: 1, tap, carrier }],
  )
}

fn open_taps(own: Controls, group: Controls) -> List<Tap> {
  Tap.all.filter(tap => channel(tap, own, group).is_open(0))
}

test "a fader only silences what is tapped after it" {
  expect open_taps(lowered, Controls {}) == [:pre_mute, :pre_fader]
  expect open_taps(Controls {}, lowered) == [:pre_mute, :pre_fader]
}

test "a mute only silences what is tapped after it" {
  expect open_taps(muted, Controls {}) == [:pre_mute]
  expect open_taps(Controls {}, muted) == [:pre_mute]
}

test "a very low level still carries sound" {
  low = Controls { fader: :at(-90) }
  expect channel(each(Tap.all), low, low, :send(:at(-90))).is_open(0)
}

test "a send that is off is silent wherever it is tapped" {
  scene = channel(each(Tap.all), Controls {}, Controls {}, :send(:off))
  expect scene.closed_controls(0) == [:send(0)]
}

test "closed controls are listed in the order that the signal meets them" {
  both = Controls { is_muted: true, fader: :off }
  expect channel(:post_fader, both, both, :send(:off)).closed_controls(0)
    == [:mute(0), :group_mute(0), :fader(0), :group_fader(0), :send(0)]
}

test "the controls that a pre-mute feed ignores are listed" {
  expect channel(:pre_mute, muted, lowered, :send(unity)).bypassed_controls(0)
    == [:mute(0), :group_fader(0)]
}
