// The stored data. state_rules.stet has the rules that every change to it has to follow.
import server/attachments
import server/private_rows { Private }
import server/saved_state { Tx }
import server/store
import ./access
import ./footprint_limit
import ./layout { Row }
import ./site { LaunchPoint, Role, Site, SiteIndexes }
import ./survey { Picture, Survey }
import ./tiles { Tile }

part state_rules

// `panels` counts each site's panels.
pub data RowIndexes { panels: store.Index<Text> }

pub RowIndexes is store.Indexes<(Text, Text), Private<Row>> {
  fn add_keys(edit self, key: (Text, Text), stored: Private<Row>) {
    @panels.add_amount(key.0, stored.read_for_index(@panels).panels.size)
  }
}

// `tile` finds a survey's pictures by the ground that they show.
pub data PictureIndexes { tile: store.Index<(Text, Text, Tile)> }

pub PictureIndexes is store.Indexes<(Text, Text, Text), Private<Picture>> {
  fn add_keys(edit self, key: (Text, Text, Text), stored: Private<Picture>) {
    claim every tile in tiles.under(stored.read_for_index(@tile).shot.footprint) {
      @tile.has((key.0, key.1, tile))
    }

    under = tiles.under(stored.read_for_index(@tile).shot.footprint)
    for tile in under { @tile.add((key.0, key.1, tile)) }
  }
}

// Every key begins with a site's id, and that site owns the `Private` row.
pub type State {
  pub sites: store.Table<Text, Site, store.InMemory, SiteIndexes> = store.Table(),
  // by site and the row's name
  pub rows: store.Table<(Text, Text), Private<Row>, store.InMemory, RowIndexes> = store.Table(),
  // by site and id
  pub surveys: store.Table<(Text, Text), Private<Survey>> = store.Table(),
  // by site, survey and id
  pub pictures: store.Table<(Text, Text, Text), Private<Picture>, store.InMemory, PictureIndexes> =
    store.Table(),
  // by site and the launch point's name
  pub launch_points: store.Table<(Text, Text), Private<LaunchPoint>> = store.Table(),
}

pub State is store.Tables

pub const database = saved_state.Database<State>.new()

// A file's owner is its site.
pub const store_options: saved_state.Options = saved_state.Options {
  files: attachments.Options { max_bytes_per_owner: 1 << 40, max_files_per_owner: 1_000_000 },
}

// Returns none if there's no such site, or the member isn't in its crew.
pub fn State.role(self, site_id: Str, member_id: Str) -> Role? {
  // The rules and the routes both call this, so only this claim would notice a slip in it.
  claim if @sites.row(site_id) is some(site) {
    result == site.crew.get(member_id)
  } else {
    result is none
  }

  site = try @sites.get(site_id)
  site.crew.get(member_id)
}

pub State is saved_state.Stored {
  keeps_members = true
  keeps_files = true

  // If a change breaks several rules, its refusal is for the first.
  fn rules(before: State, after: State, edit tx: Tx) {
    check_roles(before, after, edit tx)
    check_pictures(before, after, edit tx)

    // This rule stays here, since the prover only passes those above on to the routes if this
    // function has a `proved require` of its own.
    true_owners =
      tx.keeps_rule("what's saved under a site belongs to it", has_true_owners(before, after))
    proved require true_owners

    check_crews(before, after, edit tx)
    check_quotas(before, after, edit tx)
  }
}
