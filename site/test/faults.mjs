// Prints what was tried and its first few faults. Any fault fails the script, which goes on so that
// one run shows them all.
export function reportFaults(tried, faults) {
  console.log(`${tried}: ${faults.length} faults`)
  for (const fault of faults.slice(0, 5)) console.log(`  ${fault}`)
  if (faults.length > 0) process.exitCode = 1
}
