// The page's camera.
import extra/gestures { Motion }
import extra/zoomable/zoom { Zoom }
import ../camera { Camera }

pub var camera = Camera {}

pub fn follow(motion: Motion) { @camera.follow(motion) }

pub fn resize(width: F64, height: F64) { @camera.resize(width, height) }

pub fn zoom_right_out() { @camera.zoom = Zoom() }
