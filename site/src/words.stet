// How the page puts things into words.
import ../../src/roles { Role }

pub table role_title(role: Role) -> Str {
  :farmer      => "Farmer"
  :crew_leader => "Crew leader"
  :clerk       => "Clerk"
}
