// A lock table for nested resources.

pub module

import ./core/modes
import ./core/resources

pub type Access = modes.Access
pub type Mode = modes.Mode
pub type Resource = resources.Resource
pub type ClimbingPath = resources.ClimbingPath

// Turns a path such as "src/lib/" into a resource. It drops empty names and ".", and refuses "..".
pub fn parse_path(path: Str) -> Resource fails ClimbingPath { resources.parse_path(path) }
