// The labels that the tests share.

import stitcher { Label }

pub fn a() -> Label { Label.parse("PKG-0042-ZQ7X") }
pub fn b() -> Label { Label.parse("1Z999AN101234") }
