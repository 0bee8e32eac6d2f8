import ./granting
import ./projects { function, start }
import ./ratchet
import ./report

test "a file can be named as it's printed, or as it is" {
  baseline = start([function("f", 1, file: "a\t.py")])
  expect named_files(["a\n.py"], ["a\n.py"], baseline).keys() == ["a\n.py"]
  expect named_files(["a\u{fffd}.py"], ["a\n.py"], baseline).keys() == ["a\n.py", "a\t.py"]
}

test "grant and update --only accept what check prints, whatever a file is called" (file: Text) {
  (baseline, today) = (start([]), [function("f", 3, file: file)])
  heading = report.offenders(baseline, ratchet.review(baseline, today)).lines()[0]
  place = heading.trim_suffix(": f scores 3, over its allowance of 2 as a new function")
  expect granting.grant(baseline, today, [place], "Why").offenders.size == 1
  expect named_files([place.trim_suffix(":1")], [file], baseline).keys() == [file]
}
