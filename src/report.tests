// The report as a whole.
import ./helpers { squeezed }
import ./main { report_for }
import ./model

test "the largest numbers are exact" {
  plan_text = """
    junction Near
    crossing Far needs 9223372036854775807
    route Epic
      waves 05:00 99:59
      pace 0:01 to 99:59 per km
      pass Near at 0 m
      rest at 0 m for 5999 to 5999 min
      pass Far at 9999.999 km
    marshal Ann
      shift Far from 02:00 until clear
      shift Near from 99:59 until clear
    """
  text = report_for(plan_text).text
  expect text.contains("Far   107:45-16863:52  Epic")
  expect text.contains("LATE by 2005666 min")

  midnight = report_for(plan_text.replace("05:00 99:59", "00:00").replace("02:00", "00:00")).text
  expect midnight.contains("Far   102:45-16763:53  Epic")
  expect midnight.contains("LATE by 1999667 min")
}

test "the whole report matches a slow model's" (seed: u64) {
  world = model.World(seed)
  checked = report_for(world.plan())
  expect (squeezed(checked.text), checked.has_problems) == world.report()
}
