// The procedures that tests on several subjects use, and stretches of correct work in them.
import ./reports { Sheet }

pub const haul_truck: Str = embed "../../examples/haul-truck.procedure"
pub const truck_sheet = Sheet { title: "Haul truck pre-start inspection", pass_mark: 75 }

pub const walk_round = "chock_wheels isolate {"check_tyre check_nuts ".repeat(4)}pull_dipstick read_oil check_coolant check_hoses"
pub const start_up = "remove_tag sound_horn start_engine"
pub const cab_tests = "test_brakes test_steering test_lights sign_logbook"

pub const wheel_sheet = Sheet { title: "Wheel check", pass_mark: 70 }

// `order` goes after the work's `for each wheel`.
pub fn wheel_check(
  order: Str = "",
  wheels: Str = "front, middle, rear",
  redo: Str = `isolate, for each unfinished wheel { jack, check }`,
) -> Text {
  """
    procedure "Wheel check"
    pass 70%
    list wheel \{ {wheels} }
    step isolate critical
    step jack "Jack it up" for wheel critical
    step check for wheel marks 2
    step lower for wheel
    step remove_tag
    step shelter critical
    event siren
    do \{
      during \{ isolate, for each wheel {order} \{ jack, check, lower }, remove_tag }
      on siren \{ shelter } then redo \{ {redo} }
    }
    """
}

pub const front_wheel = "jack.front check.front lower.front"
pub const rear_wheel = "jack.rear check.rear lower.rear"
