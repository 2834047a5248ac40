// How each species is built, as seen from above. It faces east, with its pivot at the origin.
import ../rules/species { Species }
import ./point { Point, Pose }

// A place along the backbone, and how far the body reaches to each side of it.
pub data Joint { at: Point, girth: F64 }

// `spine` runs from the tail to the neck. `hips` are how far along it the pairs of feet are, from 0
// to 1.
pub data Anatomy { spine: List<Joint>, hips: List<F64>, head: Pose }

const anatomies: List<Anatomy> = Species.all.map(build)

pub fn of(species: Species) -> read Anatomy { anatomies[Int(species)] }

// Each joint is written as x,y,girth.
table backbone(species: Species) -> Str {
  :compsognathus      => "-40,-34,2 -36,8,7 0,4,15 34,0,27 64,0,13 90,0,11"
  :velociraptor       => "-12,-142,2 6,-100,8 -10,-52,14 -6,2,32 44,0,24 86,0,13"
  :pachycephalosaurus => "-142,16,2 -104,-14,9 -56,0,19 -6,0,35 44,0,22 92,0,17"
  :triceratops        => "112,-34,2 56,-34,11 6,-18,18 12,30,50 52,56,48 82,86,28"
  :parasaurolophus    => "-142,-84,2 -98,-112,9 -40,-102,18 4,-92,32 0,-36,34 -2,4,19 50,0,14 92,0,14"
  :pteranodon         => "-42,0,3 -22,0,14 6,0,28 40,0,12 74,0,11"
  :gallimimus         => "-142,-14,2 -100,10,9 -52,0,18 -4,0,34 48,2,16 104,6,11 100,-50,10 100,-92,10"
  :ankylosaurus       => "-100,-100,8 -104,-52,10 -98,2,17 -40,0,33 20,0,35 96,4,31 100,-46,21 100,-88,20"
  :tyrannosaurus      => "14,-242,2 -12,-190,9 4,-124,17 -6,-56,26 -2,0,36 64,0,36 124,0,26 174,0,24"
  :stegosaurus        => "-138,4,4 -92,14,11 -36,0,22 20,-18,50 84,-18,48 136,0,21 192,0,14"
  :kentrosaurus       => "-240,-6,3 -186,8,9 -124,-2,17 -62,0,31 0,0,34 46,0,20 92,0,14"
  :diplodocus         => "-84,-142,2 -116,-104,5 -96,-54,9 -102,2,15 -34,0,31 34,0,35 104,0,18 202,-8,14 200,50,13 200,92,12"
  :brachiosaurus      => "24,-134,2 -40,-136,9 -108,-124,16 -88,-60,44 -40,-28,64 24,2,27 110,6,18 204,10,16 200,-50,15 200,-92,14"
}

// This gives the hips, and the size of the head.
table proportions(species: Species) -> ([F64], F64) {
  :compsognathus      => ([0.58], 0.9)
  :velociraptor       => ([0.68], 1.0)
  :pachycephalosaurus => ([0.55], 1.1)
  :triceratops        => ([0.58, 0.76], 1.2)
  :parasaurolophus    => ([0.54], 1.05)
  :pteranodon         => ([], 0.95)
  :gallimimus         => ([0.42], 1.0)
  :ankylosaurus       => ([0.42, 0.6], 1.1)
  :tyrannosaurus      => ([0.66], 1.35)
  :stegosaurus        => ([0.44, 0.7], 1.05)
  :kentrosaurus       => ([0.47, 0.76], 1.05)
  :diplodocus         => ([0.45, 0.59], 1.05)
  :brachiosaurus      => ([0.36, 0.5], 1.1)
}

fn build(species: Species) -> Anatomy {
  joints = backbone(species).words().list().map(read_joint)
  (hips, head_size) = proportions(species)
  neck = joints[joints.size - 1].at
  degrees = neck.minus(joints[joints.size - 2].at).heading()
  at = neck.plus(Point { x: 10.0, y: 0.0 }.rotated(degrees))
  Anatomy {
    spine: smoothed(smoothed(smoothed(joints))),
    hips,
    head: Pose { at, degrees, scale: head_size },
  }
}

fn read_joint(written: Str) -> Joint {
  [x, y, girth] = written.split(',').list().filter_map(it => it.to_float()) else {
    panic("a joint is three numbers")
  }

  Joint { at: Point { x, y }, girth }
}

// Cuts off each corner, by Chaikin's method.
fn smoothed(spine: [Joint]) -> List<Joint> {
  var finer: List<Joint> = [spine[0]]
  for i in 1..spine.size {
    (a, b) = (spine[i - 1], spine[i])
    for part in [0.25, 0.75] {
      finer.push(Joint { at: a.at.toward(b.at, part), girth: a.girth + (b.girth - a.girth) * part })
    }
  }

  finer + [spine[spine.size - 1]]
}

// A point on the body. `along` runs from 0 at the tail to 1 at the neck, and `side` from -1 on its
// left flank to 1 on its right. The pose points toward the head, and is scaled by the girth there.
pub fn Anatomy.spot(self, along: F64, side: F64) -> Pose {
  last = @spine.size - 1
  @spot_at((along * F64(last)).round().to_int_clamped(0, last), side)
}

fn Anatomy.spot_at(self, index: Int, side: F64) -> Pose {
  joint = @spine[index]
  degrees = @spine[min(index + 1, @spine.size - 1)].at.minus(@spine[max(index - 1, 0)].at).heading()
  at = joint.at.plus(Point { x: 0.0, y: side * joint.girth }.rotated(degrees))
  Pose { at, degrees, scale: joint.girth / 30.0 }
}

// The body's edge, as a path. A `width` under 1 gives a stripe down the back.
pub fn Anatomy.outline(self, width: F64) -> Text {
  left = List.filled_by(@spine.size, i => @spot_at(i, -width).at.pair())
  right = List.filled_by(@spine.size, i => @spot_at(i, width).at.pair())
  "M {(left + right.reversed()).join(" L ")} Z"
}

// Evenly spaced spots between two places along the body.
pub fn Anatomy.row(self, from: F64, to: F64, count: Int, side: F64) -> List<Pose> {
  List.filled_by(count, i => @spot(from + (to - from) * F64(i) / F64(max(1, count - 1)), side))
}
