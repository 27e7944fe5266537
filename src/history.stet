// Reports on what each pass did to one meter.
import json { Json }
import ./record { Cause, Meter, Record, Verdict }
import ./route { Position }

pub data PassReport { pass: Int, kmh: Int, salt_g: Int, verdict: Verdict, cause: Cause? }

pub data History is Json { meter: Int, passes: List<PassReport> }

pub fn History.of(record: Record, at: Position) -> History {
  claim result.meter == at
  claim result.passes.is_empty() == (at >= record.meters.size)

  // It has each of the meter's records, and no others, in the order that they were made.
  spec logged = record.log.filter(meter => meter.at == at)
  claim result.passes.size == logged.size
  claim every i, report in result.passes { is_true_report(report, logged[i]) }

  History { meter: at, passes: record.log.filter(meter => meter.at == at).map(report_on) }
}

spec fn is_true_report(report: PassReport, meter: Meter) -> Bool {
  (report.pass, report.kmh, report.salt_g) == (meter.pass, meter.kmh, meter.salt_g)
    and report.verdict == meter.verdict()
    and report.cause == meter.cause
}

fn report_on(meter: Meter) -> PassReport {
  PassReport {
    pass: meter.pass,
    kmh: meter.kmh,
    salt_g: meter.salt_g,
    verdict: meter.verdict(),
    cause: meter.cause,
  }
}
