// The Go side of legacy.stet. It only converts between Stet's types and the leaderboard's.
package main

import "rankshadow/leaderboard"

// Board needs no lock, since Stet gives Apply sole use of it, and the other methods only read.
type Board struct{ inner *leaderboard.Board }

var refusals = map[error]Refusal{
	leaderboard.ErrIDInUse:          RefusalIDInUse,
	leaderboard.ErrDayHasPassed:     RefusalDayHasPassed,
	leaderboard.ErrNoSuchResult:     RefusalNoSuchResult,
	leaderboard.ErrAlreadyStruckOut: RefusalAlreadyStruckOut,
	leaderboard.ErrNotStruckOut:     RefusalNotStruckOut,
	leaderboard.ErrNoSuchPlayer:     RefusalNoSuchPlayer,
	leaderboard.ErrPlayerBanned:     RefusalPlayerBanned,
	leaderboard.ErrAlreadyBanned:    RefusalAlreadyBanned,
	leaderboard.ErrNotBanned:        RefusalNotBanned,
}

var statuses = map[leaderboard.Status]Status{
	leaderboard.StruckOut: StatusStruckOut,
	leaderboard.Expired:   StatusExpired,
	leaderboard.Withheld:  StatusWithheld,
	leaderboard.Counted:   StatusCounted,
	leaderboard.Spare:     StatusSpare,
}

func BoardOpen(rules Rules) *Board {
	return &Board{leaderboard.New(rules.Best, rules.Window)}
}

func (b *Board) Apply(change Change) *Refusal {
	var err error
	switch c := change.(type) {
	case ChangeSubmit:
		err = b.inner.Submit(c.Value.ID, c.Value.Player, c.Value.Score)
	case ChangeStartDay:
		err = b.inner.StartDay(c.Value)
	case ChangeDisqualify:
		err = b.inner.Disqualify(c.ID)
	case ChangeReinstate:
		err = b.inner.Reinstate(c.ID)
	case ChangeBan:
		days := leaderboard.UntilLifted
		if c.Days != nil {
			days = *c.Days
		}
		err = b.inner.Ban(c.Player, days)
	case ChangeUnban:
		err = b.inner.Unban(c.Player)
	default:
		panic("a kind of change that the leaderboard doesn't have")
	}
	if err == nil {
		return nil
	}
	refusal, known := refusals[err]
	if !known {
		panic(err)
	}
	return &refusal
}

func (b *Board) Rank(player string) LookupInt {
	if b.inner.IsBanned(player) {
		return LookupIntBanned{}
	}
	rank, found := b.inner.Rank(player)
	if !found {
		return LookupIntUnranked{}
	}
	return LookupIntFound{Value: rank}
}

func (b *Board) Page(number Int, paging Paging) []Row {
	return toRows(b.inner.Page(number, paging.Size, paging.WholeTies))
}

func (b *Board) Rivals(player string, eachSide Int) LookupListRow {
	if b.inner.IsBanned(player) {
		return LookupListRowBanned{}
	}
	rivals, found := b.inner.Rivals(player, eachSide)
	if !found {
		return LookupListRowUnranked{}
	}
	return LookupListRowFound{Value: toRows(rivals)}
}

func (b *Board) Results(player string) []Listed {
	results := b.inner.Results(player)
	listed := make([]Listed, len(results))
	for i, r := range results {
		listed[i] = Listed{ID: r.ID, Score: r.Score, Day: r.Day, Status: statuses[r.Status]}
	}
	return listed
}

func toRows(standings []leaderboard.Standing) []Row {
	rows := make([]Row, len(standings))
	for i, s := range standings {
		rows[i] = Row{Rank: s.Rank, Entry: Entry{Player: s.Player, Total: s.Total}}
	}
	return rows
}
