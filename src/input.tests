import system
import vectors { Vec3 }
import ./command/inputs { small_scan }
import ./fixtures { plan_for }

test "a scan that's cut short during a run isn't sampled"
    with Fs, Disk, FileInfo, FileControl = system.FakeDisk.new() {
  io.save("scan", small_scan())
  source = ScanFile.open("scan")
  layout = plan_for([Vec3.zero(), source.scan.spacing], radius: 1.0, pitch: 0.5)
  expect source.cut_lengthwise(layout) succeeds
  expect source.cut_sections(layout, [1]) succeeds
  expect source.measure_profile(layout, 0) succeeds

  io.open_to_write("scan").resize(small_scan().size - 1)
  expect source.cut_lengthwise(layout) fails io.Error { reason: :changed, .. }
  expect source.cut_sections(layout, [1]) fails io.Error { reason: :changed, .. }
  expect source.measure_profile(layout, 0) fails io.Error { reason: :changed, .. }
}
