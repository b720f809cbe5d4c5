// What the page knows, and all the ways in which that can change.
import ./rules/challenges { Challenge }

pub var challenge = Challenge.poetry

pub fn open(next: Challenge) { @challenge = next }
