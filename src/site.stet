// A solar farm, and the people who work on it.
import json { Json }
import server/store
import ./ground { Point }

// What people call a site, a survey or a picture.
pub type Title = Text
  where not it.is_blank() and it.size <= 255, "must have 1 to 255 bytes, and not be blank"

pub type Role = manager | pilot | technician
pub Role is Json

// `crew` has each person's role, by their account's id.
pub data Site { name: Title, founder: Text, crew: Map<Text, Role> }

pub fn Site.new(name: Title, founder: Str) -> Site {
  var crew = Map<Text, Role>()
  crew[founder] = :manager
  Site { name, founder, crew }
}

pub data SiteIndexes { founder: store.Index<Text>, member: store.Index<Text> }

pub SiteIndexes is store.Indexes<Text, Site> {
  fn add_keys(edit self, _id: Text, site: Site) {
    @founder.add(site.founder)
    for member_id, _ in site.crew { @member.add(member_id) }
  }
}

// Somewhere that the site's flights take off from, and come back to.
pub data LaunchPoint { place: Point }
