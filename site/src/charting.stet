// What the sorting chart shows. None of it is saved.
import ./rules/chart { Chart, Zoom }
import ./rules/plan { Dial }

pub var is_open = true
pub var chart = Chart()

pub fn set_open(is_open: Bool) { @is_open = is_open }
pub fn set_across(dial: Dial) { @chart.set_across(dial) }
pub fn set_up(dial: Dial) { @chart.set_up(dial) }
pub fn set_zoom(zoom: Zoom) { @chart.set_zoom(zoom) }
