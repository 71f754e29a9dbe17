import ./bench { drill_from_below, zeroed_mill }
import ./inspection { inspect }
import ./job { Job, Standard }
import ./units { Axis }
import ./zero { Preset }

expect [25_400, 15_000, -12_320, 1, -1, 2].map(round_nearest) == [10_000, 5906, -4850, 0, 0, 1]

expect [-37_795, -79, 0, 8, 10_000].map(inch_text)
  == ["−3.7795", "−0.0079", "0.0000", "0.0008", "1.0000"]

expect [-79, 0, 8].map(signed_inch_text) == ["−0.0079", "0.0000", "+0.0008"]

// 150 and 151 microns are both nearest to 59 tenths, and 200 and 201 to 79.
expect [150, 151, -150, -151].map(miss => round_miss(miss, 150)) == [59, 60, -59, -60]
expect [round_down(200), round_miss(200, 200), round_miss(201, 200)] == [78, 78, 79]

// 50 microns are 19.69 tenths, and 1 micron is 0.39.
expect round_to_total([50, 0, 50], 39) == [19, 0, 20]
expect round_to_total([-50, 0, -50], -39) == [-19, 0, -20]
expect round_to_total([0, 1, 1, 1, 1, 1], 2) == [0, 1, 1, 0, 0, 0]

// The share of 3 mm is 1181.10 tenths, and that of 1 micron lost more.
expect round_to_total([3000, 1], 1182) == [1181, 1]

fn inches_read(text: Str) -> F64 {
  text.replace("−", "-").to_float() else panic("that's no number")
}

test "a figure's text has four decimals, and reads back as that figure" (tenths: i32) {
  for text in [inch_text(tenths), signed_inch_text(tenths)] {
    expect text.cut('.').1?.size == 4
    expect (inches_read(text) * 10_000.0).round() == F64(tenths)
  }
}

test "shares that add up at their nearest figures are left there" (shares: [i16; 6]) {
  lengths = shares.map(share => Int(share))
  nearest = lengths.map(length => (F64(length) / 2.54).round().to_int() else panic("too long"))
  if (F64(nearest.sum()) - F64(lengths.sum()) / 2.54).abs() < 0.999 {
    expect round_to_total(lengths, nearest.sum()) == nearest
  }
}

fn expect_near(tenths: Int, microns: F64) {
  expect (inches_read(inch_text(tenths)) - microns / 25_400.0).abs() < 0.000_099_99
}

type Hundredths = Int where 15 <= it <= 100
type Slip = Int where -22 <= it <= 22

test "a hole's figures are near its lengths, add up, and agree with its verdict" (
  skew: i8,
  preset: Preset,
  tolerance: Hundredths,
  slip: (Slip, Slip),
) {
  targets: List<Point> = [Point { x: 40_020, y: 24_990 }]
  job = Job { ..Standard.plate.job(), tolerance: 10 * tolerance, targets }
  var mill = zeroed_mill(10 * Int(skew), preset, job: job)
  drill_from_below(edit mill, 40_000 + 50 * slip.0, 25_000 + 50 * slip.1)
  finding = inspect(mill).findings[0]
  figures = in_inches(finding)

  expect_near(figures.tolerance, F64(job.tolerance))
  expect_near(figures.distance, F64(finding.miss.length_squared()).sqrt())
  expect (figures.distance <= figures.tolerance) == finding.is_good
  expect figures.shares.map(share => share.cause) == finding.shares.map(share => share.cause)
  for axis in Axis.all {
    expect_near(figures.wanted.along(axis), F64(finding.wanted.along(axis)))
    expect_near(figures.landed.along(axis), F64(finding.landed.along(axis)))
    expect_near(figures.miss.along(axis), F64(finding.miss.along(axis)))
    expect figures.shares.sum(share => share.amount.along(axis)) == figures.miss.along(axis)
    for at, share in finding.shares {
      expect_near(figures.shares[at].amount.along(axis), F64(share.amount.along(axis)))
    }
  }
}
