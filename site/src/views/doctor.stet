// Each doctor has a color, which is the same wherever their name or their shift appears.
import ../desk

// Steps of about the golden angle keep neighbors on the roster far apart in hue.
pub fn hue_of(doctors: [Text], name: Str) -> Int {
  (25 + 137 * (doctors.find_where(doctor => doctor == name) else 0)) % 360
}

pub view DoctorName(name: Str) {
  <span class="doctor" style.--hue={hue_of(desk.roster.doctors, name)}>{name}</span>
}
