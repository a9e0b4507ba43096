// Designs whose rows are a test's parameter. They have reference surfaces and tolerances, and may
// collide. For designs with apertures, see close_lenses.tests.
import ./designs { Allowance, Designed, rim_limits }
import ./geometry { Cap }

// There are few choices, so that the same lens often comes up twice, and surfaces often collide.
pub table Radius | value: F64 {
  flat           | 0.0
  tight          | 13.0
  loose          | 47.123456
}

pub table Width | value: F64 {
  wide          | 24.0
  medium        | 17.5
  narrow        | 10.0
}

pub table Distance | value: F64 {
  long             | 21.0
  odd              | 9.4567891
  medium           | 5.003
  short            | 0.4
}

pub type Medium = air | crown | flint

pub data Row {
  radius: Radius,
  is_negative: Bool,
  width: Width,
  distance: Distance,
  medium: Medium,
  radius_allowance: Allowance = :blank,
  width_allowance: Allowance = :blank,
  distance_allowance: Allowance = :blank,
}

pub type Rows = List<Row> where it.size <= 12

pub fn Row.signed_radius(self) -> F64 {
  if @is_negative { -@radius.value } else { @radius.value }
}

pub fn Row.text(self) -> Text {
  "{@signed_radius()},{@width.value},{@distance.value},{@medium.name}"
    + ",{@radius_allowance.cell},{@width_allowance.cell},{@distance_allowance.cell}"
}

// Makes sure that there's some glass, and that it ends.
pub fn completed(rows: [Row]) -> List<Row> {
  last = Row { radius: :flat, is_negative: false, width: :narrow, distance: :long, medium: :air }
  (copy rows) + [Row { ..last, medium: :crown }, last]
}

// The real surfaces that these rows describe.
pub fn designed(rows: [Row]) -> List<Designed> {
  var design = List<Designed>(), medium = Medium.air, position = 0.0
  for row in rows {
    if row.medium != medium {
      cap = Cap {
        position,
        radius: row.signed_radius(),
        diameter: row.width.value,
        behind: row.medium.name.upper_ascii(),
        radius_limits: if row.radius is :flat { none } else { row.radius_allowance.limits },
      }

      design.push(Designed { cap, diameter_limits: row.width_allowance.limits })
    }

    medium = row.medium
    if design.is_empty() { continue }
    position += row.distance.value
    if row.distance_allowance.limits is some((upper, lower)) {
      edit last = design[design.size - 1].cap
      so_far = last.distance_limits else (0, 0)
      last.distance_limits = (so_far.0 + upper, so_far.1 + lower)
    }
  }

  design[design.size - 1].cap.distance_limits = none
  for i in 1..design.size {
    if design[i - 1].cap.behind == "AIR" { continue }
    rim = rim_limits(design[i - 1], design[i])
    design[i - 1].cap.face_limits = if rim.size == 1 {
      (rim[0], rim[0])
    } else {
      (design[i - 1].diameter_limits, design[i].diameter_limits)
    }
  }

  design
}
