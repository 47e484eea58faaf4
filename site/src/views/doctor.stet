// Each doctor has a color, which is the same wherever their name or their shift appears.
import ../desk

// Neighbors on the roster get hues that are far apart. Red is left out, since it marks a problem.
pub fn hue_of(name: Str) -> Int {
  55 + 112 * (desk.roster.doctors.find_where(doctor => doctor == name) else 0) % 295
}

pub view DoctorName(name: Str) {
  <span class="doctor" style.--hue={hue_of(name)}>{name}</span>
}
