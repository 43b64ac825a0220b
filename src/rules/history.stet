// A set of reports in order of time. A late report goes in as quickly as the latest one does.
import sorted { SortedMap }
import ./reports { Rank, Report }

pub type History { ranks: SortedMap<Rank, ()> }
  claim @ranks.is_valid()
  claim every entry in @ranks.entries() { entry.key.report().rank() == entry.key }

pub spec fn is_in_order(reports: [Report]) -> Bool {
  every i in 0..reports.size {
    every j in i + 1..reports.size { reports[i].is_before(reports[j]) }
  }
}

pub spec fn History.reports(self) -> [Report] {
  opaque

  claim is_in_order(result) and result.size <= Size.max_items()

  @ranks.entries().map(entry => entry.key.report())
}

pub fn History.new() -> History {
  claim result.reports().is_empty()

  History { ranks: SortedMap.new() }
}

pub fn History.list(self) -> List<Report> {
  claim result == @reports()

  @ranks.keys().map(rank => rank.report())
}

// Most reports are new and in order, and this spares them a search.
fn History.is_all_before(self, time: Moment) -> Bool {
  @ranks.last() is not some(latest) or latest.key.at < time
}

pub fn History.has(self, report: Report) -> Bool {
  claim result == @reports().has(report)

  not @is_all_before(report.at()) and @ranks.has(report.rank())
}

// Returns false if the report is a repeat.
pub fn History.add(edit self, report: Report) -> Bool {
  claim result == not (old self).reports().has(report)
  claim result or @reports() == (old self).reports()
  claim every other: Report {
    @reports().has(other) == (other == report or (old self).reports().has(other))
  }

  @ranks.put(report.rank(), ()) is none
}

pub fn History.last_before(self, report: Report) -> Report? {
  claim if result is some(found) { @reports().has(found) and found.is_before(report) }
  claim every other in @reports() {
    if other.is_before(report) { result is some(found) and not found.is_before(other) }
  }

  if @is_all_before(report.at()) { return (try @ranks.last()).key.report() }
  var earlier = @ranks.iter().less_than(report.rank()).descending()
  (try earlier.next()).key.report()
}

pub fn History.first_after(self, report: Report) -> Report? {
  claim if result is some(found) { @reports().has(found) and report.is_before(found) }
  claim every other in @reports() {
    if report.is_before(other) { result is some(found) and not other.is_before(found) }
  }

  var later = @ranks.iter().greater_than(report.rank())
  (try later.next()).key.report()
}
