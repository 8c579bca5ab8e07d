// The rules that every change to the stored data has to follow.
//
// A rule that's followed by `proved require` is proved of every route. The others can be broken by
// an honest request, which then gets 409 with the rule's message.
part of state

// A table whose keys are a site's id and one more part.
type SiteTable<T, I: store.Indexes<(Text, Text), Private<T>>> =
  store.Table<(Text, Text), Private<T>, store.InMemory, I>

// ## Who may change what

fn check_roles(before: State, after: State, edit tx: Tx) {
  sites_by_manager = tx.keeps_rule(
    "only a site's managers can change it, except by leaving",
    after.sites.all_changes(before.sites, (id, old_site, new_site) => {
      may_change_site(before, tx.user_id, id, old_site, new_site)
    }),
  )
  proved require sites_by_manager

  layout_by_manager = tx.keeps_rule(
    "only a site's managers can change its layout",
    manages_all_changes(before, tx.user_id, before.rows, after.rows),
  )
  proved require layout_by_manager

  points_by_manager = tx.keeps_rule(
    "only a site's managers can change its launch points",
    manages_all_changes(before, tx.user_id, before.launch_points, after.launch_points),
  )
  proved require points_by_manager

  surveys_by_manager = tx.keeps_rule(
    "only a site's managers can change its surveys",
    manages_all_changes(before, tx.user_id, before.surveys, after.surveys),
  )
  proved require surveys_by_manager

  pictures_by_pilot = tx.keeps_rule(
    "only a site's pilots and managers can change its pictures",
    after.pictures.all_changes(before.pictures, ((site_id, _, _), _, _) => {
      before.role(site_id, tx.user_id) is some(:manager | :pilot)
    }),
  )
  proved require pictures_by_pilot
}

fn may_change_site(
  before: State,
  member_id: Str,
  site_id: Str,
  old_site: Site?,
  new_site: Site?,
) -> Bool {
  was = old_site else return new_site?.founder == member_id
  before.role(site_id, member_id) == :manager
    or (new_site is some(now) and has_only_left(member_id, was, now))
}

// This member has gone from the crew, and nothing else about the site is different.
fn has_only_left(member_id: Str, was: Site, now: Site) -> Bool {
  was.crew.has(member_id)
    and not now.crew.has(member_id)
    and was.crew.all((id, role) => id == member_id or now.crew.get(id) == role)
    and now.crew.all((id, _) => was.crew.has(id))
    and now == Site { ..was, crew: now.crew }
}

// The member was a manager of every site whose rows differ between the two tables.
fn manages_all_changes<T: Copy + Owned + Equal, I: store.Indexes<(Text, Text), Private<T>>>(
  before: State,
  member_id: Str,
  was: SiteTable<T, I>,
  now: SiteTable<T, I>,
) -> Bool {
  now.all_changes(was, ((site_id, _), _, _) => before.role(site_id, member_id) == :manager)
}

// ## How pictures change

fn check_pictures(before: State, after: State, edit tx: Tx) {
  // This only looks at what changed, so larger pictures that are already saved stay.
  small_enough = tx.keeps_rule(
    "a new picture's corners are within 500 m of each other",
    after.pictures.all_changes(before.pictures, ((site_id, _, _), _, picture) => {
      picture is not some(added) or is_small_enough(before, tx, site_id, added)
    }),
  )
  proved require small_enough

  // To correct a picture's corners or its score, a pilot removes it and uploads it again.
  as_uploaded = tx.keeps_rule(
    "a saved picture is never altered",
    after.pictures.all_changes(before.pictures, (_, was, now) => was is none or now is none),
  )
  proved require as_uploaded

  // So no picture is moved to another survey, or dropped as a side effect of something else.
  alone = tx.keeps_rule(
    "a change that adds or removes a picture does nothing else",
    after.pictures.all_changes(before.pictures, (key, _, _) => changes_only(key, before, after)),
  )
  proved require alone

  in_a_survey = tx.keeps_rule("every picture is in a survey", strands_no_picture(before, after))
  proved require in_a_survey
}

// A picture is a `Private` row, so even a rule needs a reader to see its corners, and main.stet
// claims that only access.stet makes those. So this asks for the one that its uploader would get.
// If their role doesn't allow that, `check_roles` has refused the change already.
fn is_small_enough(state: State, tx: Tx, site_id: Str, added: Private<Picture>) -> Bool {
  claim every picture: Picture {
    if added == Private(site_id, picture)
        and state.role(site_id, tx.user_id) is some(:manager | :pilot) {
      result == footprint_limit.fits_one_picture(picture.shot.footprint.corners())
    }
  }

  viewer = access.writer_for(state, tx, site_id, :handle_pictures) catch _ { return false }
  viewer.read(added) is some(picture)
    and footprint_limit.fits_one_picture(picture.shot.footprint.corners())
}

fn changes_only(picture_key: (Text, Text, Text), before: State, after: State) -> Bool {
  State { sites, rows, surveys, pictures, launch_points } = after
  pictures.all_changes(before.pictures, (key, _, _) => key == picture_key)
    and sites.all_changes(before.sites, (_, _, _) => false)
    and rows.all_changes(before.rows, (_, _, _) => false)
    and surveys.all_changes(before.surveys, (_, _, _) => false)
    and launch_points.all_changes(before.launch_points, (_, _, _) => false)
}

// A picture that's added has its survey, and a survey that's removed has no pictures.
fn strands_no_picture(before: State, after: State) -> Bool {
  after.pictures.all_changes(before.pictures, ((site_id, survey_id, _), _, picture) => {
    picture is none or after.surveys.has((site_id, survey_id))
  })
    and after.surveys.all_changes(before.surveys, (key, _, survey) => {
      survey is not none or after.pictures.count_under(key) == 0
    })
}

// ## Whose rows they are

fn has_true_owners(before: State, after: State) -> Bool {
  // A new table won't compile until it's listed here.
  State { sites: _, rows, surveys, pictures, launch_points } = after
  rows.all_changes(before.rows, (key, _, row) => is_kept_for(key.0, row))
    and surveys.all_changes(before.surveys, (key, _, row) => is_kept_for(key.0, row))
    and pictures.all_changes(before.pictures, (key, _, row) => is_kept_for(key.0, row))
    and launch_points.all_changes(before.launch_points, (key, _, row) => is_kept_for(key.0, row))
}

fn is_kept_for<T>(site_id: Str, stored: Private<T>?) -> Bool {
  stored is none or stored?.owner == site_id
}

// ## Crews and quotas

const max_sites_per_founder = 100
const max_crew = 500
const max_panels_per_site = 500_000
const max_launch_points_per_site = 100
const max_surveys_per_site = 1_000
const max_pictures_per_survey = 50_000

fn check_crews(before: State, after: State, edit tx: Tx) {
  tx.guard_rule(
    "a site always has a manager",
    after.sites.all_new_values(
      before.sites,
      site => site.crew.values(),
      roles => roles.has(:manager),
    ),
    message: "The site would have no manager.",
  )

  tx.guard_rule(
    "a crew has at most 500 people",
    after.sites.all_new_values(before.sites, site => site.crew.size, size => size <= max_crew),
    message: "The crew is too large.",
  )
}

fn check_quotas(before: State, after: State, edit tx: Tx) {
  tx.guard_rule(
    "a member founds at most 100 sites",
    after.sites.count_by(it => it.founder, tx.user_id) <= max_sites_per_founder,
    message: "You have too many sites.",
  )

  tx.guard_rule(
    "a site has at most 500,000 panels",
    after.rows.all_changes(before.rows, ((site_id, _), _, _) => {
      after.rows.sum_by(it => it.panels, site_id) <= max_panels_per_site
    }),
    message: "The site has too many panels.",
  )

  tx.guard_rule(
    "a site has at most 100 launch points",
    has_at_most(
      max_launch_points_per_site,
      before.launch_points,
      after.launch_points,
      key => key.0,
    ),
    message: "The site has too many launch points.",
  )

  tx.guard_rule(
    "a site has at most 1,000 surveys",
    has_at_most(max_surveys_per_site, before.surveys, after.surveys, key => key.0),
    message: "The site has too many surveys.",
  )

  tx.guard_rule(
    "a survey has at most 50,000 pictures",
    has_at_most(max_pictures_per_survey, before.pictures, after.pictures, key => (key.0, key.1)),
    message: "The survey has too many pictures.",
  )
}

// No row that changed is in a group of more than `limit`. A group's keys all begin alike.
fn has_at_most<K: store.SavedKey, V: Copy + Owned + Equal, I: store.Indexes<K, V>>(
  limit: Int,
  was: store.Table<K, V, store.InMemory, I>,
  now: store.Table<K, V, store.InMemory, I>,
  group_of: fn(K) -> store.Prefix<K>,
) -> Bool {
  now.all_changes(was, (key, _, _) => now.count_under(group_of(key)) <= limit)
}
