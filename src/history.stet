// Reports on what each pass did to one meter.
import json { Json }
import ./record { Cause, Entry, Record, Verdict }
import ./route { Position }

pub data PassReport { pass: Int, kmh: Int, salt_g: Int, verdict: Verdict, cause: Cause? }

pub data History is Json { meter: Int, passes: List<PassReport> }

pub fn History.of(record: Record, at: Position) -> History {
  claim result.meter == at
  claim result.passes.is_empty() == (at >= record.meters.size)

  // It has each of the meter's records, and no others, in the order that they were made.
  spec logged = record.log.filter(entry => entry.at == at)
  claim result.passes.size == logged.size
  claim every i, report in result.passes { is_true_report(report, logged[i]) }

  History { meter: at, passes: record.log.filter(entry => entry.at == at).map(report_on) }
}

spec fn is_true_report(report: PassReport, entry: Entry) -> Bool {
  (report.pass, report.kmh, report.salt_g) == (entry.pass, entry.kmh, entry.salt_g)
    and report.verdict == entry.verdict()
    and report.cause == entry.cause
}

fn report_on(entry: Entry) -> PassReport {
  PassReport {
    pass: entry.pass,
    kmh: entry.kmh,
    salt_g: entry.salt_g,
    verdict: entry.verdict(),
    cause: entry.cause,
  }
}
