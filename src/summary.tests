import ./estimate { around }
import ./fixtures { cooler_rules, with_suctions }
import ./units { Pressure }

test "the numbers cover the counted samples, and no others" {
  with_suctions([50, 60, 10, 10, 10, 10, 220, 10], run => {
    expect temperature(run, :suction_psig) == :known(around(27.5, 3.5))
    expect quantity(run, :superheat_f) == :known(around(12.5, 4.5))
    expect quantity(run, :evaporator_split_f) == :not_measured
    expect unsteady(run, cooler_rules()) == []
  })
}

test "if no sample counts, the numbers are the last one's" {
  with_suctions([220, 10, 50], run => {
    expect temperature(run, :suction_psig) == :known(around(25, 1))
    expect quantity(run, :superheat_f) == :known(around(15, 2))
    expect unsteady(run, cooler_rules()) == []
  })
}

test "one sample beyond the chart puts the run there, but the others can still be unsteady" {
  with_suctions([50, -1, 10], run => {
    expect quantity(run, each(:superheat_f, :evaporator_split_f)) == :off_chart
    expect quantity(run, :subcooling_f) == :known(around(10, 2.5))
    expect unsteady(run, cooler_rules()) == [:superheat_f]
  })
}

fn is_unsteady(first: Pressure, second: Pressure) -> Bool {
  var found = false
  with_suctions([first, second], run => found = unsteady(run, cooler_rules()) == [:superheat_f])
  found
}

// Superheat is good to 2, and has no high at 0 psig.
test is_unsteady {
  50, 68    => false
  50, 68.02 => true
  68.02, 50 => true
  0, 18     => false
  0, 18.02  => true
  0, 0      => false
}

test "nothing is unsteady in a run with an impossible sample" {
  with_suctions([20, 50, 150], run => { expect unsteady(run, cooler_rules()) == [] })
}
