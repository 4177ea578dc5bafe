// How a batch is run: which shards to ask, what a ranking may hold, and when to write it.
import json { Json }
import settings
import system { Setting }
import ./boosts { Boosts }
import ./ranking { Count, Limits }
import ./scores { Boost }
import ./shards { Shard }

data ShardEntry is Json { name: Text, url: Setting }

type ShardEntries = List<ShardEntry> where not it.is_empty(), "needs at least one shard"

// Milliseconds from the start of a search.
pub type Deadlines = List<Count> where is_rising(it), "needs one or more times, in rising order"

fn is_rising(times: [Count]) -> Bool {
  not times.is_empty() and every i in 1..times.size { times[i - 1] < times[i] }
}

// The user's name for what the shards hold now.
pub type IndexVersion = Text where not it.is_empty(), "can't be empty"

// If the field were a Map, an error in one of its entries wouldn't name the field.
pub type SiteBoosts = json.RawJson
  where boosts_by_name(it) is not none,
    "must be an object that names each website once, with a number from -1000000 to 1000000"

fn boosts_by_name(field: json.RawJson) -> Map<Text, Boost>? {
  json.decode_strict<Map<Text, Boost>>(field.text()) catch _ { none }
}

// The plan as its file has it.
pub data PlanFile is Json {
  shards: ShardEntries,
  deadlines_ms: Deadlines,
  top: Count = 10,
  per_site: Count = 2,
  page_size: Count = 20,
  concurrent_searches: Count = 4,
  read_limit_bytes: Count = 100_000_000,
  request_timeout_ms: Count?,
  index_version: IndexVersion?,
  site_boosts: SiteBoosts = json.encode_raw(Map<Text, Boost>()),
}

pub data Plan {
  shards: List<Shard>,
  deadlines_ms: Deadlines,
  limits: Limits,
  boosts: Frozen<Boosts>,
  page_size: Count,
  concurrent_searches: Count,
  read_limit_bytes: Count,
  index_version: IndexVersion?,
}

pub type InvalidPlan =
  | repeated_name(Text)
  | bad_url(Text)
  | no_index_version
  | empty_site
  | repeated_site(Text)

pub InvalidPlan is Shown {
  fn text(self) -> LogLine {
    match self {
      :repeated_name(name) => "two shards are named {name}"
      :bad_url(name) => "shard {name} needs an http or https URL"
      :no_index_version => "--progress needs a plan with an index_version"
      :empty_site => "site_boosts has a name that's empty or just a dot"
      :repeated_site(site) => "site_boosts has two names for {site}"
    }
  }
}

fn read_boosts(field: SiteBoosts) -> Boosts {
  by_name = boosts_by_name(field) else panic("its type has checked it")
  var by_site = Map<Text, Boost>()
  for name, boost in by_name {
    site = shards.site_key(name)
    if site.is_empty() { fail InvalidPlan.empty_site }
    if by_site.has(site) { fail InvalidPlan.repeated_site(site) }
    by_site[site] = boost
  }

  Boosts.new(by_site)
}

pub fn Plan.new(file: PlanFile) -> Plan {
  timeout = file.request_timeout_ms.map(ms => Duration.from_ms(ms)) else forever
  var names = Set<Text>(), shards = List<Shard>()
  for entry in file.shards {
    if not names.add(entry.name) { fail InvalidPlan.repeated_name(entry.name) }
    url = settings.parse_url(entry.url) else fail InvalidPlan.bad_url(entry.name)
    shards.push(Shard.new(entry.name, url, timeout) catch _ {
      fail InvalidPlan.bad_url(entry.name)
    })
  }

  limits = Limits { top: file.top, per_site: file.per_site }
  Plan {
    shards,
    deadlines_ms: file.deadlines_ms,
    limits,
    boosts: Frozen.of(read_boosts(file.site_boosts)),
    page_size: file.page_size,
    concurrent_searches: file.concurrent_searches,
    read_limit_bytes: file.read_limit_bytes,
    index_version: file.index_version,
  }
}
