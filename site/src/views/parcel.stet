import ../rules/floor
import ../rules/vector { Vector }
import ./shapes

pub type Age = younger | older

// A round parcel in brown paper and string. The older one has been through the post, and shows it.
pub view Parcel(age: Age, at: Vector, scale: F64 = 1.0) {
  <g class="parcel {age.name}" transform="{shapes.moved_to(at)} scale({scale.round_to(2)})">
    <circle class="shadow" cx="2" cy="4" r={floor.parcel_radius}/>
    <circle class="wrapping" r={floor.parcel_radius - 3.0}/>
    <g transform="rotate(-14)">
      <rect class="postage" x="5" y="-17" width="10" height="12"/>
      <path class="string" d="M-24 0H24M0 -24V24M0 0c-16 -14 -16 6 0 0c12 16 18 -2 0 0"/>
      if age == :older {
        <g class="cancellation">
          <circle cx="8" cy="-9" r="9"/>
          <path d="M-18 8q3 -3 6 0t6 0M-17 13q3 -3 6 0t6 0"/>
        </g>
      }
    </g>
  </g>
}

// Marks a place where a parcel will be.
pub view Ghost(age: Age, at: Vector) {
  <circle class="outline {age.name}" transform={shapes.moved_to(at)} r={floor.parcel_radius - 1.0}/>
}
