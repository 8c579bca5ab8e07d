// The stored data, and the rules that every change to it has to follow.
import server/attachments
import server/private_rows { Private }
import server/saved_state { Tx }
import server/store
import ./access
import ./footprint_limit
import ./layout { Row }
import ./site { LaunchPoint, Role, Site, SiteIndexes }
import ./survey { Picture, Survey }
import ./tiles { Tile }

const max_sites_per_founder = 100
const max_crew = 500
const max_panels_per_site = 500_000
const max_launch_points_per_site = 100
const max_surveys_per_site = 1_000
const max_pictures_per_survey = 50_000

// `panels` counts each site's panels.
pub data RowIndexes { panels: store.Index<Text> }

pub RowIndexes is store.Indexes<(Text, Text), Private<Row>> {
  fn add_keys(edit self, key: (Text, Text), stored: Private<Row>) {
    @panels.add_amount(key.0, stored.read_for_index(@panels).panels.size)
  }
}

// `tile` finds a survey's pictures by the ground that they show.
pub data PictureIndexes { tile: store.Index<(Text, Text, Tile)> }

pub PictureIndexes is store.Indexes<(Text, Text, Text), Private<Picture>> {
  fn add_keys(edit self, key: (Text, Text, Text), stored: Private<Picture>) {
    claim every tile in tiles.under(stored.read_for_index(@tile).shot.footprint) {
      @tile.has((key.0, key.1, tile))
    }

    under = tiles.under(stored.read_for_index(@tile).shot.footprint)
    for tile in under { @tile.add((key.0, key.1, tile)) }
  }
}

// Every key begins with a site's id, and that site owns the `Private` row.
pub type State {
  pub sites: store.Table<Text, Site, store.InMemory, SiteIndexes> = store.Table(),
  // by site and the row's name
  pub rows: store.Table<(Text, Text), Private<Row>, store.InMemory, RowIndexes> = store.Table(),
  // by site and id
  pub surveys: store.Table<(Text, Text), Private<Survey>> = store.Table(),
  // by site, survey and id
  pub pictures: store.Table<(Text, Text, Text), Private<Picture>, store.InMemory, PictureIndexes> =
    store.Table(),
  // by site and the launch point's name
  pub launch_points: store.Table<(Text, Text), Private<LaunchPoint>> = store.Table(),
}

pub State is store.Tables

pub const database = saved_state.Database<State>.new()

// A file's owner is its site.
pub const store_options: saved_state.Options = saved_state.Options {
  files: attachments.Options { max_bytes_per_owner: 1 << 40, max_files_per_owner: 1_000_000 },
}

// Returns none if there's no such site, or the member isn't in its crew.
pub fn State.role(self, site_id: Str, member_id: Str) -> Role? {
  // The rules and the routes both call this, so only this claim would notice a slip in it.
  claim if @sites.row(site_id) is some(site) {
    result == site.crew.get(member_id)
  } else {
    result is none
  }

  site = try @sites.get(site_id)
  site.crew.get(member_id)
}

pub State is saved_state.Stored {
  keeps_members = true
  keeps_files = true

  fn rules(before: State, after: State, edit tx: Tx) {
    // A new table won't compile until it's listed here.
    State { sites, rows, surveys, pictures, launch_points } = after

    by_manager = sites.all_changes(before.sites, (id, old_site, new_site) => {
      if old_site is none {
        new_site?.founder == tx.user_id
      } else {
        before.role(id, tx.user_id) == :manager
          or (old_site is some(was)
            and new_site is some(now)
            and has_only_left(tx.user_id, was, now))
      }
    })

    kept_by_manager =
      tx.keeps_rule("only a site's managers can change it, except by leaving", by_manager)
    proved require kept_by_manager

    layout_by_manager = rows.all_changes(before.rows, ((site_id, _), _, _) => {
      before.role(site_id, tx.user_id) == :manager
    })

    kept_layout_by_manager =
      tx.keeps_rule("only a site's managers can change its layout", layout_by_manager)
    proved require kept_layout_by_manager

    points_by_manager = launch_points.all_changes(before.launch_points, ((site_id, _), _, _) => {
      before.role(site_id, tx.user_id) == :manager
    })

    kept_points_by_manager =
      tx.keeps_rule("only a site's managers can change its launch points", points_by_manager)
    proved require kept_points_by_manager

    surveys_by_manager = surveys.all_changes(before.surveys, ((site_id, _), _, _) => {
      before.role(site_id, tx.user_id) == :manager
    })

    kept_surveys_by_manager =
      tx.keeps_rule("only a site's managers can change its surveys", surveys_by_manager)
    proved require kept_surveys_by_manager

    pictures_by_pilot = pictures.all_changes(before.pictures, ((site_id, _, _), _, _) => {
      before.role(site_id, tx.user_id) is some(:manager | :pilot)
    })

    kept_pictures_by_pilot =
      tx.keeps_rule("only a site's pilots and managers can change its pictures", pictures_by_pilot)
    proved require kept_pictures_by_pilot

    // This only looks at what changed, so larger pictures that are already saved stay.
    small_enough = pictures.all_changes(before.pictures, ((site_id, _, _), _, picture) => {
      picture is not some(added) or is_small_enough(before, tx, site_id, added)
    })

    kept_small_enough =
      tx.keeps_rule("a new picture's corners are within 500 m of each other", small_enough)
    proved require kept_small_enough

    // To correct a picture's corners or its score, a pilot removes it and uploads it again.
    as_uploaded = pictures.all_changes(before.pictures, (_, old_picture, new_picture) => {
      old_picture is none or new_picture is none
    })

    kept_as_uploaded = tx.keeps_rule("a saved picture is never altered", as_uploaded)
    proved require kept_as_uploaded

    // So no picture is moved to another survey, or dropped as a side effect of something else.
    alone = pictures.all_changes(before.pictures, (key, _, _) => {
      pictures.all_changes(before.pictures, (other, _, _) => other == key)
        and sites.all_changes(before.sites, (_, _, _) => false)
        and rows.all_changes(before.rows, (_, _, _) => false)
        and surveys.all_changes(before.surveys, (_, _, _) => false)
        and launch_points.all_changes(before.launch_points, (_, _, _) => false)
    })

    kept_alone = tx.keeps_rule("a change that adds or removes a picture does nothing else", alone)
    proved require kept_alone

    in_a_survey = pictures.all_changes(before.pictures, ((site_id, survey_id, _), _, picture) => {
      picture is none or surveys.has((site_id, survey_id))
    })
      and surveys.all_changes(before.surveys, (key, _, survey) => {
        survey is not none or pictures.count_under(key) == 0
      })

    kept_in_a_survey = tx.keeps_rule("every picture is in a survey", in_a_survey)
    proved require kept_in_a_survey

    true_owners = rows.all_changes(before.rows, ((site_id, _), _, row) => is_kept_for(site_id, row))
      and surveys.all_changes(before.surveys, ((site_id, _), _, row) => is_kept_for(site_id, row))
      and pictures.all_changes(
        before.pictures,
        ((site_id, _, _), _, row) => is_kept_for(site_id, row),
      )
      and launch_points.all_changes(
        before.launch_points,
        ((site_id, _), _, row) => is_kept_for(site_id, row),
      )
    kept_true_owners = tx.keeps_rule("what's saved under a site belongs to it", true_owners)
    proved require kept_true_owners

    tx.guard_rule(
      "a site always has a manager",
      sites.all_new_values(before.sites, site => site.crew.values(), roles => roles.has(:manager)),
      message: "The site would have no manager.",
    )

    tx.guard_rule(
      "a crew has at most 500 people",
      sites.all_new_values(before.sites, site => site.crew.size, size => size <= max_crew),
      message: "The crew is too large.",
    )

    tx.guard_rule(
      "a member founds at most 100 sites",
      sites.count_by(it => it.founder, tx.user_id) <= max_sites_per_founder,
      message: "You have too many sites.",
    )

    tx.guard_rule(
      "a site has at most 500,000 panels",
      rows.all_changes(before.rows, ((site_id, _), _, _) => {
        rows.sum_by(it => it.panels, site_id) <= max_panels_per_site
      }),
      message: "The site has too many panels.",
    )

    tx.guard_rule(
      "a site has at most 100 launch points",
      launch_points.all_changes(before.launch_points, ((site_id, _), _, _) => {
        launch_points.count_under(site_id) <= max_launch_points_per_site
      }),
      message: "The site has too many launch points.",
    )

    tx.guard_rule(
      "a site has at most 1,000 surveys",
      surveys.all_changes(before.surveys, ((site_id, _), _, _) => {
        surveys.count_under(site_id) <= max_surveys_per_site
      }),
      message: "The site has too many surveys.",
    )

    tx.guard_rule(
      "a survey has at most 50,000 pictures",
      pictures.all_changes(before.pictures, ((site_id, survey_id, _), _, _) => {
        pictures.count_under((site_id, survey_id)) <= max_pictures_per_survey
      }),
      message: "The survey has too many pictures.",
    )
  }
}

// This member has gone from the crew, and nothing else about the site is different.
fn has_only_left(member_id: Str, was: Site, now: Site) -> Bool {
  was.crew.has(member_id)
    and not now.crew.has(member_id)
    and was.crew.all((id, role) => id == member_id or now.crew.get(id) == role)
    and now.crew.all((id, _) => was.crew.has(id))
    and now == Site { ..was, crew: now.crew }
}

fn is_kept_for<T>(site_id: Str, stored: Private<T>?) -> Bool {
  stored is none or stored?.owner == site_id
}

// It looks inside the picture as the person who's adding it.
fn is_small_enough(state: State, tx: Tx, site_id: Str, added: Private<Picture>) -> Bool {
  claim every picture: Picture {
    if added == Private(site_id, picture)
        and state.role(site_id, tx.user_id) is some(:manager | :pilot) {
      result == footprint_limit.fits_one_picture(picture.shot.footprint.corners())
    }
  }

  viewer = access.writer_for(state, tx, site_id, :handle_pictures) catch _ { return false }
  viewer.read(added) is some(picture)
    and footprint_limit.fits_one_picture(picture.shot.footprint.corners())
}
